// Keeps the second half of a double click or tap that closes the menu off whatever is behind it.
// Stet does that for buttons, but not for the picture, a switch's label or the focus.
import browser
import ./motion/vector { Vector }

// In milliseconds. A press that begins this long after another is a new one.
const double_press_time = 500.0

// In pixels. A finger doesn't come down twice on just the same point.
const double_press_reach = 48.0

data Press { time: F64, place: Vector }

var last_menu_press: Press? = none

// Whether the latest press is a second half. Its click may come long after it began.
var is_dropping = false

fn press_of(event: PointerEvent) -> Press {
  Press { time: event.time_stamp, place: Vector(event.client_x, event.client_y) }
}

pub fn is_second_half(event: PointerEvent) -> Bool {
  (first, second) = (@last_menu_press else return false, press_of(event))
  (second.time - first.time).round() < double_press_time
    and first.place.distance_to(second.place) <= double_press_reach
}

// A press in the menu is never dropped, so it mustn't count as one on the page too.
pub fn note_menu_press(event: PointerEvent) {
  event.stop_propagation()
  @last_menu_press = press_of(event)
  @is_dropping = false
}

pub fn note_page_press(event: PointerEvent) { @is_dropping = is_second_half(event) }

// These listeners hear an event before anything inside the page does.
pub fn guard(page: HTMLElement) {
  page.on_mousedown(event => drop(event), capture: true)
  page.on_click(event => drop(event), capture: true)
}

// A click that comes from a key has no count, and isn't part of the press.
fn drop(event: MouseEvent) {
  if @is_dropping and event.detail > 0 {
    event.stop_propagation()
    event.prevent_default()
  }
}
