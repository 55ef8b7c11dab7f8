// Judging a slap, fluffing it and rescuing it, on the page.
import test_tabs { BrowserTab, css, wait }
import ./helpers { is_raw_dough, open_kitchen, pass, pat_out, point, scale }

with test_tabs

fn force(tab: BrowserTab) -> Int {
  tab.texts(css(".force b"))[0].to_int() else panic("the meter has no figure")
}

// With Space held, swings by the arrow keys until the force is at least this much.
fn swing_by_keys(tab: BrowserTab, wanted: Int) -> Duration {
  var tenths = 0
  while force(tab) < wanted {
    arrow = if (tenths + 2) / 4 % 2 == 0 { "left" } else { "right" }
    tab.key_down(arrow)
    wait(100ms)
    tab.key_up(arrow)
    tenths += 1
  }

  100ms * tenths
}

test "the arrow keys fill the force in about three seconds, and its needle passes three bands" {
  set_time_limit(120s)
  tab = open_kitchen()
  tab.click("Lift it to the oven")
  wait(1s)
  expect force(tab) == 0 and tab.texts(css(".bands span")) == ["Soft", "Clean", "Hard"]
  tab.focus(css("canvas"))
  tab.key_down("space")
  bands = tab.bounding_box(css(".bands"))
  var time = 0s
  for (wanted, band, start) in [(0, "Soft", 0.0), (40, "Clean", 0.4), (100, "Hard", 0.61)] {
    time += swing_by_keys(tab, wanted)
    lit = css(".bands [aria-current=true]")
    expect tab.texts(lit) == [band]
    expect tab.bounding_box(lit).x.is_near(bands.x + start * bands.width, 1.0)
    needle = tab.bounding_box(css(".bands i"))
    expect needle.x.is_near(bands.x + F64(force(tab)) / 100.0 * bands.width, 2.0)
  }

  expect 2800ms <= time <= 3300ms
}

fn degrees(tab: BrowserTab) -> Int {
  tab.texts(css(".heat b"))[0].replace(" °C", "").to_int() else panic("the heat has no figure")
}

test "a finger drags a round up and down the wall, whose heat is shown, and builds no force" {
  set_time_limit(180s)
  tab = open_kitchen()
  pat_out(tab)
  tab.click("Lift it to the oven")
  pass(tab, 3s)
  expect 396 <= degrees(tab) <= 398
  tab.finger_down(css("canvas"), 100.0 * scale(tab), 200.0 * scale(tab))
  for (y, shown, is_low) in [(20.0, 388, false), (380.0, 417, true)] {
    tab.finger_move(css("canvas"), 100.0 * scale(tab), y * scale(tab))
    pass(tab, 3s)
    expect (degrees(tab) - shown).abs() <= 1 and force(tab) == 0
    expect is_raw_dough(tab, 240.0, 310.0) == is_low and is_raw_dough(tab, 240.0, 80.0) != is_low
  }
}
