// A bread that leaves the wall, and is lost to the coals.
import test_tabs { BrowserTab, becomes_true, css, wait }
import ./helpers {
  advice, color, cover, doneness, heading, meter, open_kitchen, pass, pat_out, slap, step, take_out,
}

with test_tabs

test "a ball that's slapped on as it is falls in the coals, and comes out charred" {
  set_time_limit(120s)
  tab = open_kitchen()
  slap(tab)
  pass(tab, 4s)
  expect heading(tab) == "Lost to the coals" and doneness(tab)[1..] == ["0%", "100%"]
}

test "a ball that's taken out a second and a half after the slap is lost to the coals" {
  set_time_limit(120s)
  tab = open_kitchen()
  slap(tab)
  wait(1400ms)
  take_out(tab)
  expect heading(tab) == "Lost to the coals"
  expect doneness(tab)[2] == "100%"
}

// Looks down the middle of the wall, as far as the flames.
fn is_wall_bare(tab: BrowserTab) -> Bool {
  [60.0, 120.0, 180.0, 240.0, 300.0].all(y => color(tab, 240.0, y).g < 130)
}

test "a round that has dropped out of sight is lost to the coals, and the menu ticks only that" {
  set_time_limit(180s)
  tab = open_kitchen()
  pat_out(tab)
  cover(tab, "Flour", bottom: 200)
  slap(tab)
  pass(tab, 12s)
  expect not is_wall_bare(tab)
  while meter(tab, "Grip in use") < 100 { wait(100ms) }
  wait(1200ms)
  expect is_wall_bare(tab) and advice(tab) == "There it goes!"

  take_out(tab)
  expect heading(tab) == "Lost to the coals"
  expect doneness(tab)[2] == "100%"
  tab.click("Menu 1/11")
  expect tab.texts(css(".baked b")) == ["Lost to the coals"]
}

test "the seconds stop when a floured round lets go, and it's seen to fall before it's served" {
  set_time_limit(180s)
  tab = open_kitchen()
  pat_out(tab)
  cover(tab, "Flour")
  slap(tab)
  pass(tab, 12s)
  expect heading(tab) == "12 s on the wall"
  while meter(tab, "Grip in use") < 100 { wait(100ms) }

  // The last few patches give way within this time.
  wait(200ms)
  stopped = heading(tab)
  expect not is_wall_bare(tab)
  wait(1200ms)
  expect is_wall_bare(tab) and heading(tab) == stopped and meter(tab, "On the wall") == 0
  wait(1s)
  expect heading(tab) == "Lost to the coals" and doneness(tab)[2] == "100%"
}

test "the smoke from a fallen bread doesn't hang over the next ball" {
  set_time_limit(120s)
  tab = open_kitchen()

  // Both balls are read at the same age, since the least drift changes a pixel of their grain.
  tab.click("New dough")
  wait(300ms)
  clean = color(tab, 200.0, 200.0)
  slap(tab)
  expect becomes_true(5s, () => tab.is_visible("Bake another"))

  // The button works after one second, and the smoke lasts for more than two.
  wait(1s)
  tab.click("Bake another")
  wait(300ms)
  expect color(tab, 200.0, 200.0) == clean
}

test "New dough throws a falling ball away unjudged" {
  set_time_limit(120s)
  tab = open_kitchen()
  slap(tab)
  wait(800ms)
  expect meter(tab, "On the wall") == 0
  tab.click("New dough")
  pass(tab, 5s)
  expect step(tab) == "Pat" and tab.is_visible("Menu 0/11")
}
