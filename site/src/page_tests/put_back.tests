// Putting a bread back on the wall.
import random
import test_tabs { BrowserTab, css, wait }
import ../motion/vector { Vector }
import ./helpers {
  color, doneness, heading, main_button, meter, middle_of, open_kitchen, pass, pat_out, pointers,
  press_at, press_twice_at, scroll_of, scroll_to, serve_round, slap, step, take_out,
}

with test_tabs

fn put_back(tab: BrowserTab) {
  tab.click("Put it back")
  expect step(tab) == "Bake"
}

test "one round is put back three times, and the menu keeps all four of its names" {
  set_time_limit(180s)
  tab = open_kitchen()
  pat_out(tab)
  slap(tab)
  pass(tab, 7750ms)
  take_out(tab)
  expect heading(tab) == "Warm dough" and doneness(tab)[1] == "100%"
  slapped = tab.texts(css(".figure b"))
  expect slapped[0].starts_with("Force 50, clean, 39")
  pass(tab, 5s)

  stays = [(8, 6s, "Soft pillow"), (14, 5s, "Tandoori classic"), (20, 5500ms, "Leopard spots")]
  for (seconds, stay, name) in stays {
    figures = doneness(tab)
    put_back(tab)
    expect heading(tab) == "{seconds} s on the wall"
    if seconds == 8 { expect doneness(tab) == figures }
    expect meter(tab, "On the wall") == 100
    pass(tab, stay)
    take_out(tab)
    expect heading(tab) == name and tab.texts(css(".figure b")) == slapped
  }

  expect tab.is_visible("Menu 4/11")
  tab.reload()
  tab.click("Menu 4/11")
  expect tab.texts(css(".baked b"))
    == ["Tandoori classic", "Leopard spots", "Soft pillow", "Warm dough"]
}

test "putting a buttered bread back switches the butter off, in the oven and on the plate" {
  set_time_limit(180s)
  tab = open_kitchen()
  pat_out(tab)
  slap(tab)
  pass(tab, 5s)
  plain = color(tab, 200.0, 200.0)
  take_out(tab)
  tab.click("Garlic butter")
  wait(200ms)
  expect tab.is_checked("Garlic butter") and color(tab, 200.0, 220.0).b < plain.b - 30
  put_back(tab)
  expect (color(tab, 200.0, 200.0).b - plain.b).abs() < 10
  take_out(tab)
  expect not tab.is_checked("Garlic butter")
}

test "by the keys, it hands the focus to the main button, however soon that's pressed" {
  set_time_limit(180s)
  tab = open_kitchen()
  serve_round(tab)
  for key in ["enter", "space"] {
    tab.focus("Save a picture")
    tab.press("tab")
    expect tab.is_focused("Put it back")
    tab.press(key)
    expect step(tab) == "Bake" and tab.is_focused("Take it out")
    tab.press(key)
    expect step(tab) == "Eat"
  }

  // There's no frame between these two.
  tab.press_in("Put it back", "enter")
  tab.press("enter")
  expect step(tab) == "Eat" and heading(tab) == "Warm dough"
  wait(400ms)
  tab.press("enter")
  expect step(tab) == "Pat"
}

test "holding Enter on it only puts the bread back" {
  set_time_limit(180s)
  tab = open_kitchen()
  serve_round(tab)
  tab.focus("Put it back")
  tab.key_down("enter")
  for _ in 0..3 {
    expect step(tab) == "Bake"
    tab.key_repeat("enter")
  }

  tab.key_up("enter")
  expect step(tab) == "Bake"
  tab.press("enter")
  expect step(tab) == "Eat"
}

test "a double click on it only puts the bread back, and leaves the focus on the main button" {
  set_time_limit(180s)
  tab = open_kitchen()
  serve_round(tab)
  tab.double_click("Put it back")
  wait(500ms)
  expect step(tab) == "Bake" and tab.is_focused("Take it out")

  // A person's second click comes after the button has gone.
  take_out(tab)
  tab.point_at("Put it back", 20.0, 10.0)
  for _ in 0..2 {
    tab.pointer_down()
    tab.pointer_up()
    wait(200ms)
  }

  expect step(tab) == "Bake" and tab.is_focused("Take it out")
}

test "it's shown only on the plate, and not for a lost bread" {
  set_time_limit(180s)
  tab = open_kitchen()
  for name in ["Pat", "Swing", "Bake"] {
    expect step(tab) == name and not tab.is_visible("Put it back")
    tab.click(main_button)
  }

  expect step(tab) == "Eat" and tab.is_visible("Put it back")
  put_back(tab)
  pass(tab, 5s)
  expect heading(tab) == "Lost to the coals" and not tab.is_visible("Put it back")
}

test "the picture jolts for each slap, but not for a bread that's put back" {
  set_time_limit(180s)
  jolted = css(".jolted canvas")
  tab = open_kitchen()
  serve_round(tab)
  put_back(tab)
  expect tab.count(jolted) == 0
  tab.click("New dough")
  wait(100ms)
  slap(tab)
  expect tab.count(jolted) == 1
}

// Serves a round that has had eight seconds, with a touch screen.
fn serve_on_phone() -> BrowserTab {
  tab = open_kitchen(has_touch_screen: true)
  pat_out(tab)
  slap(tab)
  pass(tab, 7750ms)
  take_out(tab)
  tab
}

fn expect_enter_to_take_it_out(tab: BrowserTab) {
  expect step(tab) == "Bake" and tab.is_focused("Take it out")
  tab.press("enter")
  expect step(tab) == "Eat" and tab.attribute("Sound", "aria-pressed") == "true"
  wait(500ms)
}

test "on a short phone, one tap or two leave the picture in view and the main button in focus" {
  set_time_limit(180s)
  tab = serve_on_phone()
  for (width, height) in [(390, 664), (375, 667), (360, 640)] {
    tab.resize(width, height)
    for is_double in [false, true] {
      scroll_to(tab, 0.0)
      spot = middle_of(tab, "Put it back")
      if is_double { press_twice_at(tab, :finger, spot) } else { press_at(tab, :finger, spot) }
      wait(100ms)
      picture = tab.bounding_box(css("canvas"))
      expect scroll_of(tab) == 0.0 and picture.y >= 0.0 and picture.y + picture.height < F64(height)
      expect_enter_to_take_it_out(tab)
    }
  }
}

test "on a phone that's held sideways, Enter takes the bread out after a double tap" {
  set_time_limit(180s)
  tab = serve_on_phone()
  tab.resize(740, 360)
  scroll_to(tab, 0.0)
  button = tab.bounding_box("Put it back")
  scroll_to(tab, (button.y + button.height - 360.0).ceil())
  press_twice_at(tab, :finger, middle_of(tab, "Put it back"))
  expect_enter_to_take_it_out(tab)
}

// A tab is slow to open and a round is slow to pat, so the cases are drawn inside the test.
test "in any window, however it's pressed, the page stays put and the main button has the focus" {
  set_time_limit(240s)
  pointer = each(pointers)
  tab = open_kitchen(has_touch_screen: pointer == :finger)
  serve_round(tab)
  var rng = random.new(Int(pointer))
  for turn in 0..12 {
    height = 320 + rng.below(500)
    tab.resize(320 + rng.below(if turn % 2 == 0 { 120 } else { 900 }), height)

    // The button is in view, and more often near the window's foot, where the main one isn't.
    scroll_to(tab, 0.0)
    box = tab.bounding_box("Put it back")
    scroll_to(tab, (box.y + box.height - F64(height) + 200.0 * rng.float().powi(3)).ceil())
    scrolled = scroll_of(tab)
    offset = Vector(box.width * (rng.float() - 0.5), box.height * (rng.float() - 0.5)) * 0.8
    spot = middle_of(tab, "Put it back") + offset
    match turn % 3 {
      0 => tab.press_in("Put it back", "enter")
      1 => press_at(tab, pointer, spot)
      else => press_twice_at(tab, pointer, spot, gap: 100ms * rng.below(8))
    }

    expect step(tab) == "Bake" and scroll_of(tab) == scrolled
    expect_enter_to_take_it_out(tab)
  }
}
