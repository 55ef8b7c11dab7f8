// Pressing on the edges that a soft slap left loose.
import test_tabs { BrowserTab, css, wait }
import ./helpers {
  advice, color, doneness, fluff, heading, hold, meter, open_kitchen, pass, pat_out, point,
  take_out, tap,
}

with test_tabs

test "a fluffed slap is pressed on with Flour still chosen, and bakes as a classic" {
  set_time_limit(180s)
  tab = open_kitchen()
  pat_out(tab)
  tab.click("Flour")
  fluff(tab)
  expect meter(tab, "On the wall") == 66 and advice(tab) == "Press the edges on! 6 seconds left."
  wait(1s)
  expect advice(tab) == "Press the edges on! 5 seconds left."
  point(tab, 330.0, 170.0)
  tab.pointer_down()
  for step in 1..=12 {
    point(tab, 240.0 + 90.0 * (F64(step) / 2.0).cos(), 170.0 + 100.0 * (F64(step) / 2.0).sin())
    wait(100ms)
  }

  tab.pointer_up()
  expect meter(tab, "On the wall") == 100 and advice(tab) == "It sags, and then it grips."
  pass(tab, 17s)
  take_out(tab)
  expect heading(tab) == "Tandoori classic" and doneness(tab)[0] == "100%"
  expect tab.texts(css(".figure b")) == ["Force 0, soft, 396 °C"]
}

test "the keys alone can fluff a slap and press it on, and a ring shows where the palm is" {
  set_time_limit(180s)
  tab = open_kitchen()
  pat_out(tab)
  tab.press_in("Lift it to the oven", "enter")
  pass(tab, 3s)
  tab.press_in(css("canvas"), "space")
  expect meter(tab, "On the wall") == 66
  tab.key_down("space")
  strokes = [("right", 4), ("up", 6), ("left", 8), ("down", 8), ("right", 8)]
  for (arrow, tenths) in strokes {
    hold(tab, arrow, 100ms * tenths)

    // The palm is now at 308 mm, and its ring passes over the bare wall 53 mm further on.
    if tenths == 4 {
      expect color(tab, 360.7, 200.0).b > color(tab, 366.0, 200.0).b + 50
    }
  }

  expect meter(tab, "On the wall") == 100
}

// How many millimeters of deep shadow lie below the middle of the bread.
fn shadow_below(tab: BrowserTab) -> Int {
  var depth = 0
  for y in 260..330 by 2 {
    if color(tab, 240.0, F64(y)).r < 80 { depth += 2 }
  }

  depth
}

test "on a phone, a loose rim casts a wide shadow until it's pressed on" {
  set_time_limit(180s)
  tab = open_kitchen()
  pat_out(tab)
  tab.resize(360, 740)
  fluff(tab)
  wait(2s)
  expect shadow_below(tab) >= 14
  tap(tab, 240.0, 260.0)
  expect shadow_below(tab) <= 4
}
