// How a mouse, a finger and the keys work the hand.
import test_tabs { css }
import ./helpers { hold, meter, open_kitchen, scale, tap }

with test_tabs

test "Space pats where the arrow keys have put the hand" {
  tab = open_kitchen()
  tab.press_in(css("canvas"), "space")
  expect meter(tab, "Tightness") == 9
  hold(tab, "left", 2s)
  tab.press("space")
  expect meter(tab, "Tightness") == 0
}

test "a press is dropped when the stage loses the focus, and the next one works" {
  tab = open_kitchen()
  tab.focus(css("canvas"))
  tab.key_down("space")
  tab.focus("Hand")
  tab.key_up("space")
  expect meter(tab, "Tightness") == 0
  tap(tab, 240.0, 200.0)
  expect meter(tab, "Tightness") == 7
}

test "a second finger is ignored while the first is down" {
  tab = open_kitchen()
  tab.finger_down(css("canvas"), 240.0 * scale(tab), 200.0 * scale(tab))
  tab.finger_down(css("canvas"), 260.0 * scale(tab), 200.0 * scale(tab), finger: 2)
  tab.finger_up(finger: 2)
  expect meter(tab, "Tightness") == 0
  tab.finger_up()
  expect meter(tab, "Tightness") == 9
}

test "the right button doesn't pat the dough, and nor does Space with Alt, Ctrl or Meta" {
  tab = open_kitchen()
  tab.right_click(css("canvas"))
  expect meter(tab, "Tightness") == 0
  for keys in ["alt+space", "ctrl+space", "meta+space"] {
    tab.press_in(css("canvas"), keys)
    expect meter(tab, "Tightness") == 0
  }

  tab.press("space")
  expect meter(tab, "Tightness") == 9
}
