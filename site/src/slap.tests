// Judging a slap, fluffing it and rescuing it, on the page.
import test_tabs { BrowserTab, css, wait }
import ./helpers { meter, open_kitchen }

with test_tabs

fn force(tab: BrowserTab) -> Int {
  tab.texts(css(".force b"))[0].to_int() else panic("the meter has no figure")
}

// With Space held, swings by the arrow keys until the force is at least this much.
fn swing_by_keys(tab: BrowserTab, wanted: Int) -> Duration {
  var tenths = 0
  while force(tab) < wanted {
    arrow = if (tenths + 2) / 4 % 2 == 0 { "left" } else { "right" }
    tab.key_down(arrow)
    wait(100ms)
    tab.key_up(arrow)
    tenths += 1
  }

  100ms * tenths
}

test "the arrow keys fill the force in about three seconds, and its needle passes three bands" {
  set_time_limit(120s)
  tab = open_kitchen()
  tab.click("Lift it to the oven")
  wait(1s)
  expect force(tab) == 0 and tab.texts(css(".bands span")) == ["Soft", "Clean", "Hard"]
  tab.focus(css("canvas"))
  tab.key_down("space")
  scale = tab.bounding_box(css(".bands"))
  var time = 0s
  for (wanted, band, start) in [(0, "Soft", 0.0), (40, "Clean", 0.4), (100, "Hard", 0.61)] {
    time += swing_by_keys(tab, wanted)
    lit = css(".bands [aria-current=true]")
    expect tab.texts(lit) == [band]
    expect tab.bounding_box(lit).x.is_near(scale.x + start * scale.width, 1.0)
    needle = tab.bounding_box(css(".bands i"))
    expect needle.x.is_near(scale.x + F64(force(tab)) / 100.0 * scale.width, 2.0)
  }

  expect 2800ms <= time <= 3300ms
}
