// Which breads the menu ticks off, and how it remembers them.
import test_tabs { BrowserTab, css, wait }
import ./helpers {
  degrees, force, heading, hold, open_kitchen, pass, serve_raw, step, swing_by_keys,
}

with test_tabs

test "the menu ticks off each kind of bread once, and remembers it after a reload" {
  set_time_limit(120s)
  tab = open_kitchen()
  expect tab.is_visible("Menu 0/11")
  for _ in 0..2 {
    serve_raw(tab)
    tab.click("Bake another")
    wait(200ms)
  }

  tab.reload()
  tab.click("Menu 1/11")
  expect tab.count(css(".breads li")) == 11 and tab.texts(css(".baked b")) == ["Warm dough"]
  tab.click("Back to the kitchen")
  expect tab.count(css(".breads li")) == 0
}

test "a baker who had made the first nine breads keeps them all" {
  tab = open_kitchen()
  tab.store(
    :local,
    "baked",
    `{"names":["classic","leopard","pillow","signature","cracker",`
      + `"flatbread","raw","burnt","fallen"]}`,
  )
  tab.reload()
  tab.click("Menu 9/11")
  expect tab.texts(css(".breads li:not(.baked) b")) == ["Baker's pride", "Worst of both"]
}

test "a saved menu's repeated and unknown names count for nothing" {
  tab = open_kitchen()
  tab.store(:local, "baked", `{"names":["classic","naanza","classic","raw"]}`)
  tab.reload()
  tab.click("Menu 2/11")
  expect tab.texts(css(".baked b")) == ["Tandoori classic", "Warm dough"]
}

test "the kitchen goes on working when the menu can't be saved" {
  tab = open_kitchen()
  tab.set_storage_full(true)
  serve_raw(tab)
  tab.click("Bake another")
  expect step(tab) == "Pat"
}

// Pats twice around the ball by the keys, from the corners and sides of a square.
fn pat_out_by_keys(tab: BrowserTab) {
  tab.focus(css("canvas"))
  hold(tab, "up", 200ms)
  for pat in 0..16 {
    tab.press("space")
    wait(600ms)
    hold(tab, ["right", "down", "left", "up"][(pat + 1) / 2 % 4], 200ms)
  }
}

fn bake_pride_by_keys(tab: BrowserTab) {
  pat_out_by_keys(tab)
  tab.press_in("Lift it to the oven", "enter")
  wait(1s)
  tab.focus(css("canvas"))
  tab.key_down("space")
  hold(tab, "down", 1s)
  _ = swing_by_keys(tab, 45)
  shown = "Force {force(tab)}, clean, {degrees(tab)} °C"
  tab.key_up("space")
  pass(tab, 20s)
  tab.press_in("Take it out", "enter")
  wait(200ms)
  expect heading(tab) == "Baker's pride" and tab.texts(css(".figure b")) == [shown]
}

test "a baker who had all ten breads makes the eleventh with the keys alone" {
  set_time_limit(180s)
  tab = open_kitchen()
  tab.store(
    :local,
    "baked",
    `{"names":["classic","leopard","pillow","signature","cracker",`
      + `"flatbread","raw","burnt","lopsided","fallen"]}`,
  )
  tab.reload()
  expect tab.is_visible("Menu 10/11")
  bake_pride_by_keys(tab)
  expect tab.is_visible("Menu 11/11")
}

test "the menu ticks the baker's pride alone" {
  set_time_limit(180s)
  tab = open_kitchen()
  bake_pride_by_keys(tab)
  tab.click("Menu 1/11")
  expect tab.texts(css(".baked b")) == ["Baker's pride"]
}
