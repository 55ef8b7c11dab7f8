// A press that closes the menu mustn't reach what the menu was covering.
import random { Rng }
import test_tabs { BrowserTab, css, wait }
import ../motion/vector { Vector }
import ./helpers {
  Presser, is_menu_open, main_button, middle_of, open_kitchen, pass, pat_out, pointers, press_at,
  press_twice_at, scroll_to, step,
}

with test_tabs

const back = "Back to the kitchen"
const menu = css("footer button", showing: "Menu")

fn open_menu(tab: BrowserTab) {
  tab.click(menu)
  wait(600ms)
}

test "a double click or tap on Back to the kitchen leaves a round swinging, until the next press" {
  set_time_limit(180s)
  (pointer, width, height) = each((Presser.mouse, 1366, 768), (Presser.finger, 1280, 800))
  tab = open_kitchen(has_touch_screen: pointer == :finger)
  tab.resize(width, height)
  pat_out(tab)
  tab.click("Lift it to the oven")
  pass(tab, 1s)
  open_menu(tab)
  spot = middle_of(tab, back)
  press_twice_at(tab, pointer, spot)
  expect step(tab) == "Swing" and not is_menu_open(tab)
  wait(1s)
  press_at(tab, pointer, spot)
  expect step(tab) == "Bake"
}

test "a double click on Back to the kitchen leaves no print in the dough under it" {
  set_time_limit(180s)
  tab = open_kitchen()
  pat_out(tab)
  tab.click("Fingertip")
  tab.click("Show thickness on the naan")

  // The button only covers the round in a small window that's scrolled to the top.
  tab.resize(560, 400)
  tab.focus(menu)
  scroll_to(tab, 0.0)
  tab.press("enter")
  wait(600ms)
  tab.hover(back)
  spot = middle_of(tab, back) - Vector(65.0, 0.0)
  press_twice_at(tab, :mouse, spot)
  wait(1s)
  expect not is_menu_open(tab) and not is_thin_at(tab, spot)
  press_at(tab, :mouse, spot)
  wait(300ms)
  expect is_thin_at(tab, spot)
}

// The map shows thin dough in red.
fn is_thin_at(tab: BrowserTab, spot: Vector) -> Bool {
  box = tab.bounding_box(css("canvas"))
  tab.color_at(css("canvas"), spot.x - box.x, spot.y - box.y).g < 120
}

// Either a point of the button, or one to the left of the menu, where a click closes it too.
fn closing_spot(tab: BrowserTab, is_outside: Bool, edit rng: Rng) -> Vector {
  tab.hover(back)
  (box, button) = (tab.bounding_box(css("dialog")), tab.bounding_box(back))
  (x, y) = (0.3 + 0.4 * rng.float(), 0.3 + 0.4 * rng.float())
  if is_outside { return Vector(box.x * x, box.y + box.height * y) }
  Vector(button.x + button.width * x, button.y + button.height * y)
}

// A tab is slow to open, so the cases are drawn inside the test.
test "at any step and size, closing the menu by a double press does just what one press does" {
  set_time_limit(240s)
  pointer = each(pointers)
  once = open_kitchen(has_touch_screen: pointer == :finger)
  twice = open_kitchen(has_touch_screen: pointer == :finger)
  var rng = random.new(Int(pointer))
  for turn in 0..8 {
    width = if turn < 4 { 360 + rng.below(200) } else { 1200 + rng.below(400) }
    height = 640 + rng.below(200)
    for tab in [once, twice] {
      tab.resize(width, height)
      tab.click("New dough")
    }

    for _ in 0..turn % 4 {
      wait(100ms)
      for tab in [once, twice] { tab.click(main_button) }
    }

    for tab in [once, twice] { tab.click(menu) }
    wait(600ms)
    once.hover(back)
    spot = closing_spot(twice, turn is 5 | 7, edit rng)
    for tab in [once, twice] { press_at(tab, pointer, spot) }
    wait(1ms * rng.below(500))
    press_at(twice, pointer, spot + Vector(rng.float() - 0.5, rng.float() - 0.5) * 20.0)
    wait(500ms)
    expect not is_menu_open(twice) and twice.screen() == once.screen() and twice.is_focused(menu)
  }
}

// Closes the menu over a swinging ball, and returns the point of the picture that was pressed.
fn close_over_swing(tab: BrowserTab, pointer: Presser) -> Vector {
  tab.click("Lift it to the oven")
  open_menu(tab)
  spot = middle_of(tab, back)
  press_at(tab, pointer, spot)
  spot
}

test "a press is a new one from half a second after the first, even if there was one between" {
  set_time_limit(120s)
  (pointer, gap) = (each(pointers), each(499ms, 500ms))
  tab = open_kitchen()
  spot = close_over_swing(tab, pointer)
  wait(300ms)
  press_at(tab, pointer, spot)
  wait(gap - 300ms)
  press_at(tab, pointer, spot)
  expect step(tab) == if gap < 500ms { "Swing" } else { "Bake" }
}

test "the second half of a double click does nothing, however long it's held" {
  tab = open_kitchen()
  _ = close_over_swing(tab, :mouse)
  wait(150ms)
  tab.pointer_down()
  wait(1s)
  tab.pointer_up()
  expect step(tab) == "Swing"
}

test "just after the menu closes, a press somewhere else works at once, and so does a key" {
  set_time_limit(120s)
  tab = open_kitchen()
  spot = close_over_swing(tab, :mouse)
  is_elsewhere = each(false, true)
  if is_elsewhere {
    press_at(tab, :mouse, spot - Vector(100.0, 0.0))
  } else {
    press_at(tab, :mouse, spot)
    expect step(tab) == "Swing"
    tab.press_in("Slap it on the wall", "enter")
  }

  expect step(tab) == "Bake"
}
