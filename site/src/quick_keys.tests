// Two quick presses of a key on the main button mustn't skip a step.
import test_tabs { BrowserTab, css, wait }
import ./helpers { open_kitchen, pass, pat_out, slap, step }

with test_tabs

// A key that's held repeats every tenth of a second.
fn hold(tab: BrowserTab, key: Str, tenths: Int) {
  tab.key_down(key)
  for _ in 0..tenths {
    wait(100ms)
    tab.key_repeat(key)
  }

  tab.key_up(key)
}

test "a second key just after Take it out leaves the bread on the plate, however long it's held" {
  set_time_limit(240s)
  tab = open_kitchen()
  pat_out(tab)
  slap(tab)
  pass(tab, 19s)
  pairs = [
    ("enter", "enter", 0), ("space", "space", 0), ("enter", "space", 0), ("space", "enter", 0),
    ("enter", "enter", 10), ("space", "space", 10),
  ]
  for i, (first, second, tenths) in pairs {
    if i > 0 { tab.click("Put it back") }
    expect step(tab) == "Bake"
    tab.press(first)
    wait(150ms)
    hold(tab, second, tenths)
    pass(tab, 3s)
    expect tab.texts(css("h2")) == ["Tandoori classic"]
  }

  tab.press("enter")
  expect step(tab) == "Pat"
}

test "Enter at 0, 0.2 and 0.4 seconds only lifts the dough, and another at 0.7 slaps it" {
  tab = open_kitchen()
  tab.focus("Lift it to the oven")
  for _ in 0..3 {
    tab.press("enter")
    wait(200ms)
  }

  expect step(tab) == "Swing"
  tab.press("enter")
  expect step(tab) == "Bake"
}
