import test_tabs { BrowserTab, becomes_true, css, wait }
import ./helpers {
  advice, advice_top, color, doneness, flour, heading, hold, is_raw_dough, main_button, meter,
  open_kitchen, pass, pat_out, point, scale, slap, step, take_out, tap, thickness_figures,
}

with test_tabs

test "patting turns a thick ball into a wide round, and New dough starts over" {
  set_time_limit(120s)
  tab = open_kitchen()
  expect thickness_figures(tab) == ["0%", "0%", "100%"]
  expect is_raw_dough(tab, 240.0, 200.0) and not is_raw_dough(tab, 170.0, 200.0)
  pat_out(tab)
  expect thickness_figures(tab) == ["0%", "100%", "0%"] and is_raw_dough(tab, 170.0, 200.0)
  tab.click("New dough")
  wait(100ms)
  expect thickness_figures(tab) == ["0%", "0%", "100%"] and meter(tab, "Tightness") == 0
}

test "the dough follows a quick pull, and springs back when it's let go" {
  tab = open_kitchen()
  point(tab, 205.0, 200.0)
  tab.pointer_down()
  point(tab, 140.0, 200.0)
  wait(200ms)
  expect is_raw_dough(tab, 150.0, 200.0)
  tab.pointer_up()
  wait(1s)
  expect not is_raw_dough(tab, 175.0, 200.0)
}

test "the map shows thick dough in blue, good dough in yellow and a fingerprint in red" {
  set_time_limit(120s)
  tab = open_kitchen()
  tab.click("Show thickness on the naan")
  wait(200ms)
  expect color(tab, 240.0, 200.0).b > color(tab, 240.0, 200.0).r + 50
  pat_out(tab)
  tab.click("Fingertip")
  tap(tab, 270.0, 200.0)
  (good, print) = (color(tab, 210.0, 200.0), color(tab, 270.0, 200.0))
  expect good.g > 170 and good.b < 130 and print.r > 170 and print.g < 120
}

test "the thickness figures have the same labels at every step" {
  set_time_limit(120s)
  tab = open_kitchen()
  labels: List<Text> = ["Under 2 mm chars", "2 to 6 mm blisters", "Over 6 mm cooks slowly"]
  for name in ["Pat", "Swing", "Bake", "Eat"] {
    expect step(tab) == name and tab.texts(css(".thickness dt")) == labels
    tab.click(main_button)
  }
}

test "Space pats where the arrow keys have put the hand" {
  tab = open_kitchen()
  tab.press_in(css("canvas"), "space")
  expect meter(tab, "Tightness") == 9
  hold(tab, "left", 2s)
  tab.press("space")
  expect meter(tab, "Tightness") == 0
}

test "the bars are as long as their figures say" {
  tab = open_kitchen()
  whole = tab.bounding_box(css(".thickness .track")).width
  expect tab.bounding_box(css(".track .gauge-thick")).width == whole
  for _ in 0..3 { tab.press_in(css("canvas"), "space") }
  expect meter(tab, "Tightness") == 29
  track = tab.bounding_box(css(".meter .track")).width
  expect tab.bounding_box(css(".meter .track div")).width.is_near(0.29 * track, 0.5)
}

test "a press is dropped when the stage loses the focus, and the next one works" {
  tab = open_kitchen()
  tab.focus(css("canvas"))
  tab.key_down("space")
  tab.focus("Hand")
  tab.key_up("space")
  expect meter(tab, "Tightness") == 0
  tap(tab, 240.0, 200.0)
  expect meter(tab, "Tightness") == 7
}

test "a second finger is ignored while the first is down" {
  tab = open_kitchen()
  tab.finger_down(css("canvas"), 240.0 * scale(tab), 200.0 * scale(tab))
  tab.finger_down(css("canvas"), 260.0 * scale(tab), 200.0 * scale(tab), finger: 2)
  tab.finger_up(finger: 2)
  expect meter(tab, "Tightness") == 0
  tab.finger_up()
  expect meter(tab, "Tightness") == 9
}

test "lifted dough hangs from the hand, which follows a drag" {
  set_time_limit(120s)
  tab = open_kitchen()
  tab.click("Lift it to the oven")
  wait(2s)
  expect step(tab) == "Swing" and is_raw_dough(tab, 240.0, 130.0)

  // It hangs from 50 mm, and ends near 175.
  expect is_raw_dough(tab, 240.0, 160.0) and not is_raw_dough(tab, 240.0, 185.0)
  expect heading(tab) == "Swing it: 13 cm long"
  point(tab, 100.0, 300.0)
  tab.pointer_down()
  point(tab, 200.0, 300.0)
  wait(2s)
  expect is_raw_dough(tab, 340.0, 130.0) and not is_raw_dough(tab, 240.0, 130.0)
}

test "letting go of a swing slaps the dough on the wall, but an interrupted swing doesn't" {
  tab = open_kitchen()
  tab.click("Lift it to the oven")
  point(tab, 240.0, 200.0)
  tab.pointer_down()
  tab.focus("New dough")
  tab.pointer_up()
  expect step(tab) == "Swing"
  tap(tab, 240.0, 200.0)
  expect step(tab) == "Bake"
}

// Looks at 25 places in the middle of the bread.
fn count_toasted_spots(tab: BrowserTab) -> Int {
  var count = 0
  for i in 0..25 {
    if color(tab, 200.0 + 20.0 * F64(i % 5), 130.0 + 25.0 * F64(i / 5)).g < 150 { count += 1 }
  }

  count
}

test "a naan is patted, slapped, baked for twenty seconds, served and photographed" {
  set_time_limit(180s)
  tab = open_kitchen()
  pat_out(tab)
  slap(tab)
  expect doneness(tab) == ["0%", "100%", "0%"] and meter(tab, "On the wall") == 100

  // A round of about 20 cm grips with about 400 g, and the dough weighs 120.
  fresh_strain = meter(tab, "Grip in use")
  expect 26 <= fresh_strain <= 32 and count_toasted_spots(tab) == 0
  pass(tab, 20s)
  expect heading(tab) == "20 s on the wall" and meter(tab, "Grip in use") > fresh_strain
  take_out(tab)
  expect heading(tab) == "Tandoori classic"
  pass(tab, 10s)
  expect doneness(tab) == ["100%", "0%", "0%"]

  expect 3 <= count_toasted_spots(tab) <= 15

  plain = color(tab, 180.0, 220.0)
  tab.click("Garlic butter")
  wait(200ms)
  expect color(tab, 180.0, 220.0).b < plain.b - 10
  tab.click("Save a picture")
  expect becomes_true(5s, () => tab.downloads().size == 1)
  expect tab.downloads()[0].name == "naan.png" and tab.downloads()[0].body[1..].starts_with("PNG")

  tab.click("Bake another")
  expect step(tab) == "Pat" and thickness_figures(tab) == ["0%", "0%", "100%"]
  serve_raw(tab)
  expect not tab.is_checked("Garlic butter")
}

test "a bread that's raw on one side and burnt on the other is the worst of both" {
  set_time_limit(180s)
  tab = open_kitchen()
  for _ in 0..20 { tap(tab, 270.0, 200.0) }
  slap(tab)
  pass(tab, 20s)
  take_out(tab)
  expect doneness(tab)[1..] == ["28%", "29%"]
  expect heading(tab) == "Worst of both"
  expect tab.texts(css(".how"))
    == ["Raw and burnt parts together spoil most of it. Pat it more evenly."]
  tab.click("Menu 1/11")
  expect tab.texts(css(".baked b")) == ["Worst of both"]
}

test "a ball that's slapped on as it is falls in the coals, and comes out charred" {
  set_time_limit(120s)
  tab = open_kitchen()
  slap(tab)
  pass(tab, 4s)
  expect heading(tab) == "Lost to the coals" and doneness(tab)[1..] == ["0%", "100%"]
}

test "a ball that's taken out a second and a half after the slap is lost to the coals" {
  set_time_limit(120s)
  tab = open_kitchen()
  slap(tab)
  wait(1400ms)
  take_out(tab)
  expect heading(tab) == "Lost to the coals"
  expect doneness(tab)[2] == "100%"
}

// Looks down the middle of the wall, as far as the flames.
fn is_wall_bare(tab: BrowserTab) -> Bool {
  [60.0, 120.0, 180.0, 240.0, 300.0].all(y => color(tab, 240.0, y).g < 130)
}

test "a round that has dropped out of sight is lost to the coals, and the menu ticks only that" {
  set_time_limit(180s)
  tab = open_kitchen()
  pat_out(tab)
  flour(tab, bottom: 200)
  slap(tab)
  pass(tab, 12s)
  expect not is_wall_bare(tab)
  while meter(tab, "Grip in use") < 100 { wait(100ms) }
  wait(1200ms)
  expect is_wall_bare(tab) and advice(tab) == "There it goes!"

  take_out(tab)
  expect heading(tab) == "Lost to the coals"
  expect doneness(tab)[2] == "100%"
  tab.click("Menu 1/11")
  expect tab.texts(css(".baked b")) == ["Lost to the coals"]
}

test "the seconds stop when a floured round lets go, and it's seen to fall before it's served" {
  set_time_limit(180s)
  tab = open_kitchen()
  pat_out(tab)
  flour(tab)
  slap(tab)
  pass(tab, 12s)
  expect heading(tab) == "12 s on the wall"
  while meter(tab, "Grip in use") < 100 { wait(100ms) }

  // The last few patches give way within this time.
  wait(200ms)
  stopped = heading(tab)
  expect not is_wall_bare(tab)
  wait(1200ms)
  expect is_wall_bare(tab) and heading(tab) == stopped and meter(tab, "On the wall") == 0
  wait(1s)
  expect heading(tab) == "Lost to the coals" and doneness(tab)[2] == "100%"
}

test "a double click doesn't skip a step" {
  tab = open_kitchen()
  tab.double_click("Lift it to the oven")
  expect step(tab) == "Swing"
}

test "tight dough asks for a rest, can't be patted under the cloth, and comes out relaxed" {
  set_time_limit(120s)
  tab = open_kitchen()
  expect advice(tab) == "Tap the dough to pat it, or give it a pull."
  for _ in 0..10 { tab.press_in(css("canvas"), "space") }
  expect meter(tab, "Tightness") == 99
  expect advice(tab) == "It's tight, and fighting back. Let it rest."

  tab.click("Rest it")
  wait(1s)
  expect color(tab, 100.0, 100.0).r > 130
  before = meter(tab, "Tightness")
  for _ in 0..3 { tab.press_in(css("canvas"), "space") }
  expect meter(tab, "Tightness") < before
  wait(1s)
  expect meter(tab, "Tightness") == 0 and color(tab, 100.0, 100.0).r < 130
}

test "full-size dough is said to be too taut for a print, but only while Fingertip is chosen" {
  set_time_limit(180s)
  taut = "It's too taut to take a print."
  tab = open_kitchen()
  pat_out(tab)
  tab.click("Fingertip")
  expect advice(tab).starts_with("That's ready.")

  point(tab, 240.0, 200.0)
  tab.pointer_down()
  for turn in 0..50 {
    point(tab, 240.0 + 190.0 * (F64(turn) * 2.1).sin(), 200.0 + 190.0 * (F64(turn) * 1.3).cos())
    wait(100ms)
  }

  tab.pointer_up()
  tap(tab, 270.0, 210.0)
  expect advice(tab) == taut
  for tool in ["Hand", "Water", "Flour"] {
    tab.click(tool)
    expect advice(tab) == "That's as big as the oven can take."
  }

  tab.click("Fingertip")
  expect advice(tab) == taut
  tab.click("Lift it to the oven")
  expect step(tab) == "Swing"
  expect advice(tab) == "Drag to swing it. Let go to slap it!"
}

test "the sound can be turned off and on" {
  tab = open_kitchen()
  tab.click("Sound")
  expect tab.attribute("Sound", "aria-pressed") == "false"
  tab.click("Sound")
  expect tab.attribute("Sound", "aria-pressed") == "true"
}

fn serve_raw(tab: BrowserTab) {
  slap(tab)
  tab.click("Take it out")
  wait(200ms)
}

test "the menu ticks off each kind of bread once, and remembers it after a reload" {
  set_time_limit(120s)
  tab = open_kitchen()
  expect tab.is_visible("Menu 0/11")
  for _ in 0..2 {
    serve_raw(tab)
    tab.click("Bake another")
    wait(200ms)
  }

  tab.reload()
  tab.click("Menu 1/11")
  expect tab.count(css(".breads li")) == 11 and tab.texts(css(".baked b")) == ["Warm dough"]
  tab.click("Back to the kitchen")
  expect tab.count(css(".breads li")) == 0
}

test "a baker who had made the first nine breads keeps every tick" {
  tab = open_kitchen()
  tab.store(
    :local,
    "baked",
    `{"names":["classic","leopard","pillow","signature","cracker",`
      + `"flatbread","raw","burnt","fallen"]}`,
  )
  tab.reload()
  tab.click("Menu 9/11")
  expect tab.texts(css(".breads li:not(.baked) b")) == ["Baker's pride", "Worst of both"]
}

test "the kitchen goes on working when the menu can't be saved" {
  tab = open_kitchen()
  tab.set_storage_full(true)
  serve_raw(tab)
  tab.click("Bake another")
  expect step(tab) == "Pat"
}

test "time stands still while the menu is open, and while the tab is hidden" {
  tab = open_kitchen()
  for _ in 0..5 { tab.press_in(css("canvas"), "space") }
  tab.click("Menu 0/11")
  wait(2s)
  tab.press("escape")
  expect meter(tab, "Tightness") == 49
  tab.hide()
  wait(1m)
  tab.show()
  expect meter(tab, "Tightness") == 47
}

test "on a phone, the page fits and a finger finds the dough" {
  tab = open_kitchen()
  tab.resize(360, 740)
  next = tab.bounding_box("Lift it to the oven")
  expect not tab.overflows_horizontally(css("html")) and next.y + next.height < 740.0
  tab.tap(css("canvas"))
  expect meter(tab, "Tightness") == 9
}

test "the smoke from a fallen bread doesn't hang over the next ball" {
  set_time_limit(120s)
  tab = open_kitchen()

  // Both balls are read at the same age, since the least drift changes a pixel of their grain.
  tab.click("New dough")
  wait(300ms)
  clean = color(tab, 200.0, 200.0)
  slap(tab)
  expect becomes_true(5s, () => tab.is_visible("Bake another"))

  // The button works after one second, and the smoke lasts for more than two.
  wait(1s)
  tab.click("Bake another")
  wait(300ms)
  expect color(tab, 200.0, 200.0) == clean
}

test "on a phone that's held sideways, the advice doesn't hide the ball" {
  tab = open_kitchen()
  tab.resize(640, 360)

  // The ball ends at 252 mm.
  expect advice_top(tab) > 252.0
}

test "in any window, the longest advice fits the picture's width and leaves a round uncovered" {
  set_time_limit(180s)
  tab = open_kitchen()
  pat_out(tab)
  expect advice(tab).starts_with("That's ready.")

  // A round of 20 cm ends at 300 mm.
  for height in [320, 400, 800] {
    for width in 320..1100 by 50 {
      tab.resize(width, height)
      box = tab.bounding_box(css(".advice"))
      picture = tab.bounding_box(css("canvas"))
      expect advice_top(tab) >= 300.0
      expect box.x >= picture.x and box.x + box.width <= picture.x + picture.width
    }
  }
}
