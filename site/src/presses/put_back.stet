// "Put it back" goes as soon as it's pressed, so it hands the focus to the main button, and the
// second half of a double click mustn't take that away.
import browser
import ../game
import ./main_button

pub fn click() {
  game.put_back()
  main_button.end_wait_for_keys()

  // The main button may be out of view, and scrolling to it would take the bread out of sight.
  document.element("button#next").focus(prevent_scroll: true)
}

// Hears each press on the panel, whose text has taken the button's place.
pub fn keep_focus_on_main_button(event: PointerEvent) {
  if game.is_back_on_wall { event.prevent_default() }
}
