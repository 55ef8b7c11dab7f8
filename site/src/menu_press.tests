// A press that closes the menu mustn't reach what the menu was covering.
import test_tabs { BrowserTab, css, wait }
import ./helpers {
  Pointer, is_menu_open, middle_of, open_kitchen, pass, pat_out, press_at, press_twice_at,
  scroll_to, step,
}
import ./motion/vector { Vector }

with test_tabs

const back = "Back to the kitchen"
const menu = css("footer button", showing: "Menu")

fn open_menu(tab: BrowserTab) {
  tab.click(menu)
  wait(600ms)
}

test "a double click or tap on Back to the kitchen leaves a round swinging, until the next press" {
  set_time_limit(180s)
  (pointer, width, height) = each((Pointer.mouse, 1366, 768), (Pointer.finger, 1280, 800))
  tab = open_kitchen(has_touch_screen: pointer == :finger)
  tab.resize(width, height)
  pat_out(tab)
  tab.click("Lift it to the oven")
  pass(tab, 1s)
  open_menu(tab)
  spot = middle_of(tab, back)
  press_twice_at(tab, pointer, spot)
  expect step(tab) == "Swing" and not is_menu_open(tab)
  wait(1s)
  press_at(tab, pointer, spot)
  expect step(tab) == "Bake"
}

test "a double click on Back to the kitchen leaves no print in the dough under it" {
  set_time_limit(180s)
  tab = open_kitchen()
  pat_out(tab)
  tab.click("Fingertip")
  tab.click("Show thickness on the naan")

  // The button only covers the round in a small window that's scrolled to the top.
  tab.resize(560, 400)
  tab.focus(menu)
  scroll_to(tab, 0.0)
  tab.press("enter")
  wait(600ms)
  tab.hover(back)
  spot = middle_of(tab, back) - Vector(65.0, 0.0)
  press_twice_at(tab, :mouse, spot)
  wait(1s)
  expect not is_menu_open(tab) and not is_thin_at(tab, spot)
  press_at(tab, :mouse, spot)
  wait(300ms)
  expect is_thin_at(tab, spot)
}

// The map shows thin dough in red.
fn is_thin_at(tab: BrowserTab, spot: Vector) -> Bool {
  box = tab.bounding_box(css("canvas"))
  tab.color_at(css("canvas"), spot.x - box.x, spot.y - box.y).g < 120
}
