// Ignores the second half of a double click or tap that closed the menu, which would otherwise
// press whatever the menu was covering.
import browser
import ../motion/vector { Vector }
import ./double_press { is_too_soon }

// In pixels. A finger doesn't come down twice on just the same point.
const double_press_reach = 48.0

data Press { time: F64, place: Vector }

var last_menu_press: Press? = none

// This is about the latest press, whose click may come long after it began.
var began_as_second_half = false

fn press_of(event: PointerEvent) -> Press {
  Press { time: event.time_stamp, place: Vector(event.client_x, event.client_y) }
}

pub fn is_second_half(event: PointerEvent) -> Bool {
  (first, second) = (@last_menu_press else return false, press_of(event))
  is_too_soon(first.time, second.time)
    and first.place.distance_to(second.place) <= double_press_reach
}

// A press in the menu is never ignored, so it mustn't count as one on the page too.
pub fn note_menu_press(event: PointerEvent) {
  event.stop_propagation()
  @last_menu_press = press_of(event)
  @began_as_second_half = false
}

pub fn note_page_press(event: PointerEvent) { @began_as_second_half = is_second_half(event) }

// Stet keeps a second half off the buttons, but not off a switch's label, and lets it move the
// focus. These listeners hear an event before anything inside the page does.
pub fn keep_second_halves_off(page: HTMLElement) {
  page.on_mousedown(event => stop_if_second_half(event), capture: true)
  page.on_click(event => stop_if_second_half(event), capture: true)
}

// A click that comes from a key has no count, and isn't part of the press.
fn stop_if_second_half(event: MouseEvent) {
  if @began_as_second_half and event.detail > 0 {
    event.stop_propagation()
    event.prevent_default()
  }
}
