// Decides whether a press works the main button. There are three reasons to ignore one:
// `is_second_click`, `meets_reading_pause` and `is_quick_second_key`.
import ../game
import ./double_press { is_too_soon }

// This is about the latest press, whose click may come long after it began.
var began_in_reading_pause = false

// When Enter or Space last worked the button, and when a press of either last began on it.
var key_worked_at: F64? = none
var key_began_at = 0.0

// The second half of a double click or tap would skip a step. The browser does the counting.
fn is_second_click(event: PointerEvent) -> Bool { event.click_count > 1 }

// A press that was meant for "Take it out" mustn't throw a lost bread's verdict away. So one that
// begins or ends in the pause for reading that verdict does nothing.
fn meets_reading_pause() -> Bool { @began_in_reading_pause or game.report.is_in_reading_pause }

// A key that follows another too soon would skip a step too.
fn is_quick_second_key() -> Bool {
  @key_worked_at is some(time) and is_too_soon(time, @key_began_at)
}

pub fn begin_press() { @began_in_reading_pause = game.report.is_in_reading_pause }

pub fn key_down(event: KeyEvent) {
  if not event.repeat {
    begin_press()
    if can_click(event) { @key_began_at = event.time_stamp }
  }

  stop_if_quick_second_key(event)
}

pub fn key_up(event: KeyEvent) { stop_if_quick_second_key(event) }

fn can_click(event: KeyEvent) -> Bool { event.key is "Enter" | " " }

// Enter clicks on its way down and Space on its way up, so every part of the press is stopped.
fn stop_if_quick_second_key(event: KeyEvent) {
  if can_click(event) and is_quick_second_key() { event.prevent_default() }
}

pub fn click(event: PointerEvent) {
  is_ignored = is_second_click(event) or meets_reading_pause()
  @began_in_reading_pause = false
  if is_ignored { return }
  game.go_on()

  // A click that comes from a key has no count.
  if event.click_count == 0 { @key_worked_at = event.time_stamp }
}

// Lets the next key work at once, however recent the last one was.
pub fn end_wait_for_keys() { @key_worked_at = none }
