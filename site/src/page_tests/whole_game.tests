// A bread from start to finish, and what holds at every step.
import math { tau }
import test_tabs { BrowserTab, becomes_true, css, wait }
import ./helpers {
  bake_until, color, doneness, heading, is_ball_blue, main_button, meter, open_kitchen, pass,
  pat_out, serve_raw, slap, step, take_out, tap, thickness_figures,
}

with test_tabs

test "README.md's first naan, of two laps of seven clicks, is a Tandoori classic" {
  set_time_limit(180s)
  tab = open_kitchen()
  for click in 0..14 {
    // The dough's radius grows from 52 mm to about 100.
    (angle, halfway_out) = (tau * F64(click) / 7.0, 26.0 + 2.0 * F64(click))
    tap(tab, 240.0 + halfway_out * angle.cos(), 200.0 + halfway_out * angle.sin())
  }

  slap(tab)
  bake_until(tab, 20)
  take_out(tab)
  expect heading(tab) == "Tandoori classic"
}

// Looks at 25 places in the middle of the bread.
fn count_toasted_spots(tab: BrowserTab) -> Int {
  var count = 0
  for i in 0..25 {
    if color(tab, 200.0 + 20.0 * F64(i % 5), 130.0 + 25.0 * F64(i / 5)).g < 150 { count += 1 }
  }

  count
}

test "a naan is patted, slapped, baked for twenty seconds, served and photographed" {
  set_time_limit(180s)
  tab = open_kitchen()
  pat_out(tab)
  slap(tab)
  expect doneness(tab) == ["0%", "100%", "0%"] and meter(tab, "On the wall") == 100

  // A round of about 20 cm grips with about 400 g, and the dough weighs 120.
  fresh_strain = meter(tab, "Grip in use")
  expect 26 <= fresh_strain <= 32 and count_toasted_spots(tab) == 0
  pass(tab, 20s)
  expect heading(tab) == "20 s on the wall" and meter(tab, "Grip in use") > fresh_strain
  take_out(tab)
  expect heading(tab) == "Tandoori classic"
  pass(tab, 10s)
  expect doneness(tab) == ["100%", "0%", "0%"]

  expect 3 <= count_toasted_spots(tab) <= 15

  plain = color(tab, 180.0, 220.0)
  tab.click("Garlic butter")
  wait(200ms)
  expect color(tab, 180.0, 220.0).b < plain.b - 10
  tab.click("Save a picture")
  expect becomes_true(5s, () => tab.downloads().size == 1)
  expect tab.downloads()[0].name == "naan.png" and tab.downloads()[0].body[1..].starts_with("PNG")

  tab.click("Bake another")
  expect step(tab) == "Pat" and thickness_figures(tab) == ["0%", "0%", "100%"]
  serve_raw(tab)
  expect not tab.is_checked("Garlic butter")
}

test "the thickness figures have the same labels at every step" {
  set_time_limit(120s)
  tab = open_kitchen()
  labels: List<Text> = ["Under 2 mm chars", "2 to 6 mm blisters", "Over 6 mm cooks slowly"]
  for name in ["Pat", "Swing", "Bake", "Eat"] {
    expect step(tab) == name and tab.texts(css(".thickness dt")) == labels
    tab.click(main_button)
  }
}

test "the sound can be turned off and on" {
  tab = open_kitchen()
  tab.click("Sound")
  expect tab.attribute("Sound", "aria-pressed") == "false"
  tab.click("Sound")
  expect tab.attribute("Sound", "aria-pressed") == "true"
}

test "time stands still while the menu is open, and while the tab is hidden" {
  tab = open_kitchen()
  for _ in 0..5 { tab.press_in(css("canvas"), "space") }
  tab.click("Menu 0/11")
  wait(2s)
  tab.press("escape")
  expect meter(tab, "Tightness") == 49
  tab.hide()
  wait(1m)
  tab.show()
  expect meter(tab, "Tightness") == 47
}

test "New dough resets the tool, and only a reload resets the thickness map and the sound" {
  set_time_limit(120s)
  tab = open_kitchen()
  for control in ["Flour", "Show thickness on the naan", "Sound"] { tab.click(control) }
  chosen_tool = css(".tools [aria-pressed=true]")
  expect tab.texts(chosen_tool) == ["Flour"]

  tab.click("New dough")
  wait(100ms)
  expect tab.texts(chosen_tool) == ["Hand"] and tab.attribute("Sound", "aria-pressed") == "false"
  expect tab.is_checked("Show thickness on the naan") and is_ball_blue(tab)

  tab.reload()
  wait(200ms)
  expect not tab.is_checked("Show thickness on the naan") and not is_ball_blue(tab)
  expect tab.attribute("Sound", "aria-pressed") == "true"
}
