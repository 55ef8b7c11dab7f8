// Judging a slap, fluffing it and rescuing it, on the page.
import test_tabs { BoundingBox, BrowserTab, css, wait }
import ./helpers {
  advice, advice_top, color, doneness, heading, hold, is_raw_dough, main_button, meter,
  open_kitchen, pass, pat_out, point, scale, slap, take_out, tap,
}

with test_tabs

fn force(tab: BrowserTab) -> Int {
  tab.texts(css(".force b"))[0].to_int() else panic("the meter has no figure")
}

// With Space held, swings by the arrow keys until the force is at least this much.
fn swing_by_keys(tab: BrowserTab, wanted: Int) -> Duration {
  var tenths = 0
  while force(tab) < wanted {
    arrow = if (tenths + 2) / 4 % 2 == 0 { "left" } else { "right" }
    hold(tab, arrow, 100ms)
    tenths += 1
  }

  100ms * tenths
}

test "the arrow keys fill the force in about three seconds, and its needle passes three bands" {
  set_time_limit(120s)
  tab = open_kitchen()
  tab.click("Lift it to the oven")
  wait(1s)
  expect force(tab) == 0 and tab.texts(css(".bands span")) == ["Soft", "Clean", "Hard"]
  tab.focus(css("canvas"))
  tab.key_down("space")
  bands = tab.bounding_box(css(".bands"))
  var time = 0s
  for (wanted, band, start) in [(0, "Soft", 0.0), (40, "Clean", 0.4), (100, "Hard", 0.61)] {
    time += swing_by_keys(tab, wanted)
    lit = css(".bands [aria-current=true]")
    expect tab.texts(lit) == [band]
    expect tab.bounding_box(lit).x.is_near(bands.x + start * bands.width, 1.0)
    needle = tab.bounding_box(css(".bands i"))
    expect needle.x.is_near(bands.x + F64(force(tab)) / 100.0 * bands.width, 2.0)
  }

  expect 2800ms <= time <= 3300ms
}

test "from empty to full, the needle marks the force and stays off the line that the names are on" {
  set_time_limit(120s)
  tab = open_kitchen(has_touch_screen: each(false, true))
  tab.resize(360, 740)
  tab.click("Lift it to the oven")
  wait(1s)
  tab.focus(css("canvas"))
  tab.key_down("space")
  bands = tab.bounding_box(css(".bands"))
  names = BoundingBox { ..bands, y: bands.y + bands.height / 2.0 - 8.0, height: 16.0 }
  for wanted in [0, 5, 46, 66, 100] {
    _ = swing_by_keys(tab, wanted)
    needle = tab.bounding_box(css(".bands i"))
    expect needle.overlaps(bands) and not needle.overlaps(names)
    expect needle.x.is_near(bands.x + F64(force(tab)) / 100.0 * bands.width, 2.0)
  }
}

fn degrees(tab: BrowserTab) -> Int {
  tab.texts(css(".figure b"))[0].replace(" °C", "").to_int() else panic("the heat has no figure")
}

test "a finger drags a round up and down the wall, whose heat is shown, and builds no force" {
  set_time_limit(180s)
  tab = open_kitchen()
  pat_out(tab)
  tab.click("Lift it to the oven")
  pass(tab, 3s)
  expect 396 <= degrees(tab) <= 398
  tab.finger_down(css("canvas"), 100.0 * scale(tab), 200.0 * scale(tab))
  for (y, shown, is_low) in [(20.0, 388, false), (380.0, 417, true)] {
    tab.finger_move(css("canvas"), 100.0 * scale(tab), y * scale(tab))
    pass(tab, 3s)
    expect (degrees(tab) - shown).abs() <= 1 and force(tab) == 0
    expect is_raw_dough(tab, 240.0, 310.0) == is_low and is_raw_dough(tab, 240.0, 80.0) != is_low
  }
}

// Lifts a round, and then presses and lets go without swinging.
fn fluff(tab: BrowserTab) {
  tab.click("Lift it to the oven")
  pass(tab, 3s)
  tap(tab, 40.0, 200.0)
}

test "a fluffed slap is pressed on with Flour still chosen, and bakes as a classic" {
  set_time_limit(180s)
  tab = open_kitchen()
  pat_out(tab)
  tab.click("Flour")
  fluff(tab)
  expect meter(tab, "On the wall") == 66 and advice(tab) == "Press the edges on! 6 seconds left."
  wait(1s)
  expect advice(tab) == "Press the edges on! 5 seconds left."
  point(tab, 330.0, 170.0)
  tab.pointer_down()
  for step in 1..=12 {
    point(tab, 240.0 + 90.0 * (F64(step) / 2.0).cos(), 170.0 + 100.0 * (F64(step) / 2.0).sin())
    wait(100ms)
  }

  tab.pointer_up()
  expect meter(tab, "On the wall") == 100 and advice(tab) == "It sags, and then it grips."
  pass(tab, 17s)
  take_out(tab)
  expect heading(tab) == "Tandoori classic" and doneness(tab)[0] == "100%"
  expect tab.texts(css(".figure b")) == ["Force 0, soft, 396 °C"]
}

test "a soft pillow is doughy in places, whether that's its loose rim or where it's thickest" {
  set_time_limit(180s)
  (is_fluffed, time) = each((true, 19500ms), (false, 14200ms))
  tab = open_kitchen()
  pat_out(tab)
  if is_fluffed { fluff(tab) } else { slap(tab) }
  pass(tab, time)
  take_out(tab)
  expect heading(tab) == "Soft pillow"
  expect tab.texts(css(".how")) == ["Pale and tender, and still a little doughy in places."]
}

test "the keys alone can fluff a slap and press it on, and a ring shows where the palm is" {
  set_time_limit(180s)
  tab = open_kitchen()
  pat_out(tab)
  tab.press_in("Lift it to the oven", "enter")
  pass(tab, 3s)
  tab.press_in(css("canvas"), "space")
  expect meter(tab, "On the wall") == 66
  tab.key_down("space")
  strokes = [("right", 4), ("up", 6), ("left", 8), ("down", 8), ("right", 8)]
  for (arrow, tenths) in strokes {
    hold(tab, arrow, 100ms * tenths)

    // The palm is now at 308 mm, and its ring passes over the bare wall 53 mm further on.
    if tenths == 4 {
      expect color(tab, 360.7, 200.0).b > color(tab, 366.0, 200.0).b + 50
    }
  }

  expect meter(tab, "On the wall") == 100
}

// How many millimeters of deep shadow lie below the middle of the bread.
fn shadow_below(tab: BrowserTab) -> Int {
  var depth = 0
  for y in 260..330 by 2 {
    if color(tab, 240.0, F64(y)).r < 80 { depth += 2 }
  }

  depth
}

test "on a phone, a loose rim casts a wide shadow until it's pressed on" {
  set_time_limit(180s)
  tab = open_kitchen()
  pat_out(tab)
  tab.resize(360, 740)
  fluff(tab)
  wait(2s)
  expect shadow_below(tab) >= 14
  tap(tab, 240.0, 260.0)
  expect shadow_below(tab) <= 4
}

// The coals begin at 372 mm, and a bread on the wall stops short of them.
fn expect_advice_to_be_clear(tab: BrowserTab) {
  sizes = [(320, 640), (640, 360), (844, 390), (600, 900), (1280, 800), (1600, 1000), (360, 740)]
  for (width, height) in sizes {
    tab.resize(width, height)
    box = tab.bounding_box(css(".advice"))
    expect advice_top(tab) > 372.0 and not box.overlaps(tab.bounding_box(css(".panel")))
    expect box.x >= 0.0 and box.x + box.width <= F64(width) and box.y + box.height <= F64(height)
  }
}

test "in any window the advice is in view, and off a round that's fluffed as low as it goes" {
  set_time_limit(180s)
  tab = open_kitchen()
  pat_out(tab)
  tab.click("Lift it to the oven")
  pass(tab, 1s)
  expect_advice_to_be_clear(tab)
  tab.finger_down(css("canvas"), 100.0 * scale(tab), 100.0 * scale(tab))
  tab.finger_move(css("canvas"), 100.0 * scale(tab), 390.0 * scale(tab))
  pass(tab, 3s)
  tab.finger_up()
  stages = [
    (200ms, "Press the edges on! 6 seconds left."),
    (4750ms, "Press the edges on! 1 second left."),
    (500ms, "It's heating up, and the thin spots are first."),
  ]
  for (time, words) in stages {
    pass(tab, time)
    expect advice(tab) == words
    expect_advice_to_be_clear(tab)

    // Dough has far more blue in it than the wall has.
    expect color(tab, 240.0, 350.0).b > 100 and color(tab, 240.0, advice_top(tab)).b < 100
  }
}

test "the main button slaps cleanly whatever the meter reads, and the plate says so" {
  set_time_limit(180s)
  tab = open_kitchen()
  pat_out(tab)
  tab.click("Lift it to the oven")
  pass(tab, 3s)
  shown = degrees(tab)
  expect force(tab) == 0 and 396 <= shown <= 398
  tab.click("Slap it on the wall")
  expect meter(tab, "On the wall") == 100 and advice(tab) == "It sags, and then it grips."
  pass(tab, 20s)
  take_out(tab)
  expect heading(tab) == "Tandoori classic"
  expect tab.texts(css(".figure b")) == ["Force 50, clean, {shown} °C"]
}

test "the main button stays in one place at every step, and on a phone's screen" {
  set_time_limit(120s)
  (width, height) = each((1280, 800), (360, 740))
  tab = open_kitchen(has_touch_screen: each(false, true))
  tab.resize(width, height)
  first = tab.bounding_box(main_button)
  expect first.y + first.height < F64(height)
  for _ in 0..3 {
    tab.click(main_button)
    wait(100ms)
    expect tab.bounding_box(main_button) == first
  }
}

// Pats twice around the ball by the keys, from the corners and sides of a square.
fn pat_out_by_keys(tab: BrowserTab) {
  tab.focus(css("canvas"))
  hold(tab, "up", 200ms)
  for pat in 0..16 {
    tab.press("space")
    wait(600ms)
    hold(tab, ["right", "down", "left", "up"][(pat + 1) / 2 % 4], 200ms)
  }
}

test "a baker who had all ten breads makes the eleventh with the keys alone" {
  set_time_limit(180s)
  tab = open_kitchen()
  tab.store(
    :local,
    "baked",
    `{"names":["classic","leopard","pillow","signature","cracker",`
      + `"flatbread","raw","burnt","lopsided","fallen"]}`,
  )
  tab.reload()
  expect tab.is_visible("Menu 10/11")
  bake_pride_by_keys(tab)
  expect tab.is_visible("Menu 11/11")
}

test "the menu ticks the baker's pride alone" {
  set_time_limit(180s)
  tab = open_kitchen()
  bake_pride_by_keys(tab)
  tab.click("Menu 1/11")
  expect tab.texts(css(".baked b")) == ["Baker's pride"]
}

fn bake_pride_by_keys(tab: BrowserTab) {
  pat_out_by_keys(tab)
  tab.press_in("Lift it to the oven", "enter")
  wait(1s)
  tab.focus(css("canvas"))
  tab.key_down("space")
  hold(tab, "down", 1s)
  _ = swing_by_keys(tab, 45)
  shown = "Force {force(tab)}, clean, {degrees(tab)} °C"
  tab.key_up("space")
  pass(tab, 20s)
  tab.press_in("Take it out", "enter")
  wait(200ms)
  expect heading(tab) == "Baker's pride" and tab.texts(css(".figure b")) == [shown]
}
