// Swinging, aiming and slapping.
import test_tabs { css, wait }
import ./helpers {
  advice, degrees, force, heading, is_raw_dough, meter, open_kitchen, pass, pat_out, point, scale,
  step, swing_by_keys, take_out, tap,
}

with test_tabs

test "lifted dough hangs from the hand, which follows a drag" {
  set_time_limit(120s)
  tab = open_kitchen()
  tab.click("Lift it to the oven")
  wait(2s)
  expect step(tab) == "Swing" and is_raw_dough(tab, 240.0, 130.0)

  // It hangs from 50 mm, and ends near 175.
  expect is_raw_dough(tab, 240.0, 160.0) and not is_raw_dough(tab, 240.0, 185.0)
  expect heading(tab) == "Swing it: 13 cm long"
  point(tab, 100.0, 300.0)
  tab.pointer_down()
  point(tab, 200.0, 300.0)
  wait(2s)
  expect is_raw_dough(tab, 340.0, 130.0) and not is_raw_dough(tab, 240.0, 130.0)
}

test "letting go of a swing slaps the dough on the wall, but an interrupted swing doesn't" {
  tab = open_kitchen()
  tab.click("Lift it to the oven")
  point(tab, 240.0, 200.0)
  tab.pointer_down()
  tab.focus("New dough")
  tab.pointer_up()
  expect step(tab) == "Swing"
  tap(tab, 240.0, 200.0)
  expect step(tab) == "Bake"
}

test "the arrow keys fill the force in about three seconds, and its needle passes three bands" {
  set_time_limit(120s)
  tab = open_kitchen()
  tab.click("Lift it to the oven")
  wait(1s)
  expect force(tab) == 0 and tab.texts(css(".bands span")) == ["Soft", "Clean", "Hard"]
  tab.focus(css("canvas"))
  tab.key_down("space")
  bands = tab.bounding_box(css(".bands"))
  var time = 0s
  for (wanted, band, start) in [(0, "Soft", 0.0), (40, "Clean", 0.4), (100, "Hard", 0.61)] {
    time += swing_by_keys(tab, wanted)
    lit = css(".bands [aria-current=true]")
    expect tab.texts(lit) == [band]
    expect tab.bounding_box(lit).x.is_near(bands.x + start * bands.width, 1.0)
    needle = tab.bounding_box(css(".bands i"))
    expect needle.x.is_near(bands.x + F64(force(tab)) / 100.0 * bands.width, 2.0)
  }

  expect 2800ms <= time <= 3300ms
}

test "a finger drags a round up and down the wall, whose heat is shown, and builds no force" {
  set_time_limit(180s)
  tab = open_kitchen()
  pat_out(tab)
  tab.click("Lift it to the oven")
  pass(tab, 3s)
  expect 396 <= degrees(tab) <= 398
  tab.finger_down(css("canvas"), 100.0 * scale(tab), 200.0 * scale(tab))
  for (y, shown, is_low) in [(20.0, 388, false), (380.0, 417, true)] {
    tab.finger_move(css("canvas"), 100.0 * scale(tab), y * scale(tab))
    pass(tab, 3s)
    expect (degrees(tab) - shown).abs() <= 1 and force(tab) == 0
    expect is_raw_dough(tab, 240.0, 310.0) == is_low and is_raw_dough(tab, 240.0, 80.0) != is_low
  }
}

test "the main button slaps cleanly whatever the meter reads, and the plate says so" {
  set_time_limit(180s)
  tab = open_kitchen()
  pat_out(tab)
  tab.click("Lift it to the oven")
  pass(tab, 3s)
  shown = degrees(tab)
  expect force(tab) == 0 and 396 <= shown <= 398
  tab.click("Slap it on the wall")
  expect meter(tab, "On the wall") == 100 and advice(tab) == "It sags, and then it grips."
  pass(tab, 20s)
  take_out(tab)
  expect heading(tab) == "Tandoori classic"
  expect tab.texts(css(".figure b")) == ["Force 50, clean, {shown} °C"]
}
