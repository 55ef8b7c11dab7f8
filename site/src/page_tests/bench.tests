// Patting, pulling, printing and resting the dough.
import test_tabs { css, wait }
import ./helpers {
  advice, color, is_ball_blue, is_raw_dough, meter, open_kitchen, pat_out, point, step, tap,
  thickness_figures,
}

with test_tabs

test "patting turns a thick ball into a wide round, and New dough starts over" {
  set_time_limit(120s)
  tab = open_kitchen()
  expect thickness_figures(tab) == ["0%", "0%", "100%"]
  expect is_raw_dough(tab, 240.0, 200.0) and not is_raw_dough(tab, 170.0, 200.0)
  pat_out(tab)
  expect thickness_figures(tab) == ["0%", "100%", "0%"] and is_raw_dough(tab, 170.0, 200.0)
  tab.click("New dough")
  wait(100ms)
  expect thickness_figures(tab) == ["0%", "0%", "100%"] and meter(tab, "Tightness") == 0
}

test "the dough follows a quick pull, and springs back when it's let go" {
  tab = open_kitchen()
  point(tab, 205.0, 200.0)
  tab.pointer_down()
  point(tab, 140.0, 200.0)
  wait(200ms)
  expect is_raw_dough(tab, 150.0, 200.0)
  tab.pointer_up()
  wait(1s)
  expect not is_raw_dough(tab, 175.0, 200.0)
}

test "the map shows thick dough in blue, good dough in yellow and a fingerprint in red" {
  set_time_limit(120s)
  tab = open_kitchen()
  tab.click("Show thickness on the naan")
  wait(200ms)
  expect is_ball_blue(tab)
  pat_out(tab)
  tab.click("Fingertip")
  tap(tab, 270.0, 200.0)
  (good, print) = (color(tab, 210.0, 200.0), color(tab, 270.0, 200.0))
  expect good.g > 170 and good.b < 130 and print.r > 170 and print.g < 120
}

test "tight dough asks for a rest, can't be patted under the cloth, and comes out relaxed" {
  set_time_limit(120s)
  tab = open_kitchen()
  expect advice(tab) == "Tap the dough to pat it, or give it a pull."
  for _ in 0..10 { tab.press_in(css("canvas"), "space") }
  expect meter(tab, "Tightness") == 99
  expect advice(tab) == "It's tight, and fighting back. Let it rest."

  tab.click("Rest it")
  wait(1s)
  expect color(tab, 100.0, 100.0).r > 130
  before = meter(tab, "Tightness")
  for _ in 0..3 { tab.press_in(css("canvas"), "space") }
  expect meter(tab, "Tightness") < before
  wait(1s)
  expect meter(tab, "Tightness") == 0 and color(tab, 100.0, 100.0).r < 130
}

test "taut dough is said to take no print, but only while Fingertip is chosen" {
  set_time_limit(180s)
  taut = "It's too taut to take a print."
  tab = open_kitchen()
  pat_out(tab)
  tab.click("Fingertip")
  expect advice(tab).starts_with("That's ready.")

  point(tab, 240.0, 200.0)
  tab.pointer_down()
  for turn in 0..50 {
    point(tab, 240.0 + 190.0 * (F64(turn) * 2.1).sin(), 200.0 + 190.0 * (F64(turn) * 1.3).cos())
    wait(100ms)
  }

  tab.pointer_up()
  tap(tab, 270.0, 210.0)
  expect advice(tab) == taut
  for tool in ["Hand", "Water", "Flour"] {
    tab.click(tool)
    expect advice(tab) == "That's as big as the oven can take."
  }

  tab.click("Fingertip")
  expect advice(tab) == taut
  tab.click("Lift it to the oven")
  expect step(tab) == "Swing"
  expect advice(tab) == "Drag to swing it. Let go to slap it!"
}
