// Ignores a press that comes too soon after another: the second half of a double click or tap that
// closed the menu, or a second key on the main button.
import browser
import ./motion/vector { Vector }

// In milliseconds. A press that begins this long after another is a new one.
const double_press_time = 500.0

// In pixels. A finger doesn't come down twice on just the same point.
const double_press_reach = 48.0

data Press { time: F64, place: Vector }

var last_menu_press: Press? = none

// Whether the latest press is a second half. Its click may come long after it began.
var is_dropping = false

// When Enter or Space last worked the main button, and when a press of either last began on it.
var key_worked_at: F64? = none
var key_began_at = 0.0

fn is_too_soon(first: F64, second: F64) -> Bool { (second - first).round() < double_press_time }

fn press_of(event: PointerEvent) -> Press {
  Press { time: event.time_stamp, place: Vector(event.client_x, event.client_y) }
}

pub fn is_second_half(event: PointerEvent) -> Bool {
  (first, second) = (@last_menu_press else return false, press_of(event))
  is_too_soon(first.time, second.time)
    and first.place.distance_to(second.place) <= double_press_reach
}

// A press in the menu is never dropped, so it mustn't count as one on the page too.
pub fn note_menu_press(event: PointerEvent) {
  event.stop_propagation()
  @last_menu_press = press_of(event)
  @is_dropping = false
}

pub fn note_page_press(event: PointerEvent) { @is_dropping = is_second_half(event) }

// Stet keeps a second half off the buttons, but not off a switch's label, and lets it move the
// focus. These listeners hear an event before anything inside the page does.
pub fn guard(page: HTMLElement) {
  page.on_mousedown(event => drop(event), capture: true)
  page.on_click(event => drop(event), capture: true)
}

// A click that comes from a key has no count, and isn't part of the press.
fn drop(event: MouseEvent) {
  if @is_dropping and event.detail > 0 {
    event.stop_propagation()
    event.prevent_default()
  }
}

// Hears a key go down, repeat or come up on the main button. Enter clicks on its way down and Space
// on its way up, so every part of a press that began too soon is stopped.
pub fn guard_key(event: KeyEvent, is_beginning: Bool) {
  if event.key is not "Enter" | " " { return }
  if is_beginning { @key_began_at = event.time_stamp }
  if @key_worked_at is some(time) and is_too_soon(time, @key_began_at) { event.prevent_default() }
}

pub fn make_keys_wait(from: F64) { @key_worked_at = from }
pub fn stop_keys_waiting() { @key_worked_at = none }
