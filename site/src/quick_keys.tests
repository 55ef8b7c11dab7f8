// Two quick presses of a key on the main button mustn't skip a step.
import random
import test_tabs { BrowserTab, css, wait }
import ./helpers { open_kitchen, pass, pat_out, slap, step }
import ./kitchen/report { Step }

with test_tabs

// A key that's held repeats every tenth of a second.
fn hold(tab: BrowserTab, key: Str, tenths: Int) {
  tab.key_down(key)
  for _ in 0..tenths {
    wait(100ms)
    tab.key_repeat(key)
  }

  tab.key_up(key)
}

test "a second key just after Take it out leaves the bread on the plate, however long it's held" {
  set_time_limit(240s)
  tab = open_kitchen()
  pat_out(tab)
  slap(tab)
  pass(tab, 19s)
  pairs = [
    ("enter", "enter", 0), ("space", "space", 0), ("enter", "space", 0), ("space", "enter", 0),
    ("enter", "enter", 10), ("space", "space", 10),
  ]
  for i, (first, second, tenths) in pairs {
    if i > 0 { tab.click("Put it back") }
    expect step(tab) == "Bake"
    tab.press(first)
    wait(150ms)
    hold(tab, second, tenths)
    pass(tab, 3s)
    expect tab.texts(css("h2")) == ["Tandoori classic"]
  }

  tab.press("enter")
  expect step(tab) == "Pat"
}

test "Enter at 0, 0.2 and 0.4 seconds only lifts the dough, and another at 0.7 slaps it" {
  tab = open_kitchen()
  tab.focus("Lift it to the oven")
  for _ in 0..3 {
    tab.press("enter")
    wait(200ms)
  }

  expect step(tab) == "Swing"
  tab.press("enter")
  expect step(tab) == "Bake"
}

type Presser = enter | space | mouse | finger

// Times are in tenths of a second, so that many presses come at just half a second.
test "in any run of presses, only a key that begins within half a second of another is ignored" {
  set_time_limit(240s)
  tab = open_kitchen()
  tab.focus(css(".next"))
  var rng = random.new(1), now = 0, keys_work_from = 0, steps_taken = 0
  for _ in 0..60 {
    presser = Presser.all[rng.below(if rng.chance(0.7) { 2 } else { 4 })]
    match presser {
      :enter | :space => {
        tenths = if rng.chance(0.3) { rng.below(7) } else { 0 }
        hold(tab, presser.name, tenths)

        // Enter works as it goes down, and Space as it's let go.
        if now >= keys_work_from {
          steps_taken += 1
          keys_work_from = now + 5 + if presser == :space { tenths } else { 0 }
        }

        now += tenths
      }
      :mouse | :finger => {
        if presser == :mouse { tab.click(css(".next")) } else { tab.tap(css(".next")) }
        steps_taken += 1
      }
    }

    expect step(tab) == Step.all[steps_taken % 4].label
    pause = rng.below(3)
    wait(100ms * pause)
    now += 1 + pause
  }
}

test "just after a key has worked the main button, New dough works, and so does Put it back" {
  set_time_limit(180s)
  tab = open_kitchen()
  tab.press_in("Lift it to the oven", "enter")
  expect step(tab) == "Swing"
  tab.press_in("New dough", "enter")
  expect step(tab) == "Pat"

  pat_out(tab)
  slap(tab)
  for _ in 0..2 {
    tab.press("enter")
    expect step(tab) == "Eat"
    tab.press_in("Put it back", "enter")
  }
}
