// Where things are, in windows of every size.
import test_tabs { BoundingBox, BrowserTab, css, wait }
import ./helpers {
  advice, advice_top, color, force, main_button, meter, open_kitchen, pass, pat_out, scale,
  serve_round, step, swing_by_keys,
}

with test_tabs

test "the bars are as long as their figures say" {
  tab = open_kitchen()
  whole = tab.bounding_box(css(".thickness .track")).width
  expect tab.bounding_box(css(".track .gauge-thick")).width == whole
  for _ in 0..3 { tab.press_in(css("canvas"), "space") }
  expect meter(tab, "Tightness") == 29
  track = tab.bounding_box(css(".meter .track")).width
  expect tab.bounding_box(css(".meter .track div")).width.is_near(0.29 * track, 0.5)
}

test "from empty to full, the needle marks the force and stays off the line that the names are on" {
  set_time_limit(120s)
  tab = open_kitchen(has_touch_screen: each(false, true))
  tab.resize(360, 740)
  tab.click("Lift it to the oven")
  wait(1s)
  tab.focus(css("canvas"))
  tab.key_down("space")
  bands = tab.bounding_box(css(".bands"))
  names = BoundingBox { ..bands, y: bands.y + bands.height / 2.0 - 8.0, height: 16.0 }
  for wanted in [0, 5, 46, 66, 100] {
    _ = swing_by_keys(tab, wanted)
    needle = tab.bounding_box(css(".bands i"))
    expect needle.overlaps(bands) and not needle.overlaps(names)
    expect needle.x.is_near(bands.x + F64(force(tab)) / 100.0 * bands.width, 2.0)
  }
}

test "on a phone, the page fits and a finger finds the dough" {
  tab = open_kitchen()
  tab.resize(360, 740)
  next = tab.bounding_box("Lift it to the oven")
  expect not tab.overflows_horizontally(css("html")) and next.y + next.height < 740.0
  tab.tap(css("canvas"))
  expect meter(tab, "Tightness") == 9
}

test "the main button stays in one place at every step, and on a phone's screen" {
  set_time_limit(120s)
  (width, height) = each((1280, 800), (360, 740))
  tab = open_kitchen(has_touch_screen: each(false, true))
  tab.resize(width, height)
  first = tab.bounding_box(main_button)
  expect first.y + first.height < F64(height)
  for _ in 0..3 {
    tab.click(main_button)
    wait(100ms)
    expect tab.bounding_box(main_button) == first
  }
}

test "on a phone, a finger reaches it without scrolling, and the main button doesn't move" {
  set_time_limit(180s)
  tab = open_kitchen(has_touch_screen: each(false, true))
  tab.resize(360, 740)
  next = tab.bounding_box(main_button)
  expect next.y.is_near(660.5, 1.0)
  serve_round(tab)
  button = tab.bounding_box("Put it back")
  expect tab.bounding_box(main_button) == next and button.y + button.height < next.y
  expect button.x + button.width <= 360.0 and not tab.overflows_horizontally(css("html"))
  tab.tap("Put it back")
  expect step(tab) == "Bake" and tab.bounding_box(main_button) == next
}

test "on a phone that's held sideways, the advice doesn't hide the ball" {
  tab = open_kitchen()
  tab.resize(640, 360)

  // The ball ends at 252 mm.
  expect advice_top(tab) > 252.0
}

test "in any window, the longest advice fits the picture's width and leaves a round uncovered" {
  set_time_limit(180s)
  tab = open_kitchen()
  pat_out(tab)
  expect advice(tab).starts_with("That's ready.")

  // A round of 20 cm ends at 300 mm.
  for height in [320, 400, 800] {
    for width in 320..1100 by 50 {
      tab.resize(width, height)
      box = tab.bounding_box(css(".advice"))
      picture = tab.bounding_box(css("canvas"))
      expect advice_top(tab) >= 300.0
      expect box.x >= picture.x and box.x + box.width <= picture.x + picture.width
    }
  }
}

// The coals begin at 372 mm, and a bread on the wall stops short of them.
fn expect_advice_to_be_clear(tab: BrowserTab) {
  sizes = [(320, 640), (640, 360), (844, 390), (600, 900), (1280, 800), (1600, 1000), (360, 740)]
  for (width, height) in sizes {
    tab.resize(width, height)
    box = tab.bounding_box(css(".advice"))
    expect advice_top(tab) > 372.0 and not box.overlaps(tab.bounding_box(css(".panel")))
    expect box.x >= 0.0 and box.x + box.width <= F64(width) and box.y + box.height <= F64(height)
  }
}

test "in any window the advice is in view, and off a round that's fluffed as low as it goes" {
  set_time_limit(180s)
  tab = open_kitchen()
  pat_out(tab)
  tab.click("Lift it to the oven")
  pass(tab, 1s)
  expect_advice_to_be_clear(tab)
  tab.finger_down(css("canvas"), 100.0 * scale(tab), 100.0 * scale(tab))
  tab.finger_move(css("canvas"), 100.0 * scale(tab), 390.0 * scale(tab))
  pass(tab, 3s)
  tab.finger_up()
  stages = [
    (200ms, "Press the edges on! 6 seconds left."),
    (4750ms, "Press the edges on! 1 second left."),
    (500ms, "It's heating up, and the thin spots are first."),
  ]
  for (time, words) in stages {
    pass(tab, time)
    expect advice(tab) == words
    expect_advice_to_be_clear(tab)

    // Dough has far more blue in it than the wall has.
    expect color(tab, 240.0, 350.0).b > 100 and color(tab, 240.0, advice_top(tab)).b < 100
  }
}
