// Two quick presses on the main button mustn't skip a step.
import random
import test_tabs { wait }
import ../kitchen/report { Step }
import ./helpers {
  Presser, heading, hold, main_button, middle_of, open_kitchen, pass, pat_out, press_at, slap, step,
}

with test_tabs

test "a double click doesn't skip a step" {
  tab = open_kitchen()
  tab.double_click("Lift it to the oven")
  expect step(tab) == "Swing"
}

test "a second key just after Take it out leaves the bread on the plate, however long it's held" {
  set_time_limit(240s)
  tab = open_kitchen()
  pat_out(tab)
  slap(tab)
  pass(tab, 19s)
  pairs = [
    ("enter", "enter", 0), ("space", "space", 0), ("enter", "space", 0), ("space", "enter", 0),
    ("enter", "enter", 10), ("space", "space", 10),
  ]
  for i, (first, second, tenths) in pairs {
    if i > 0 { tab.click("Put it back") }
    expect step(tab) == "Bake"
    tab.press(first)
    wait(150ms)
    hold(tab, second, 100ms * tenths, is_repeating: true)
    pass(tab, 3s)
    expect heading(tab) == "Tandoori classic"
  }

  tab.press("enter")
  expect step(tab) == "Pat"
}

test "Enter at 0, 0.2 and 0.4 seconds only lifts the dough, and another at 0.7 slaps it" {
  tab = open_kitchen()
  tab.focus("Lift it to the oven")
  for _ in 0..3 {
    tab.press("enter")
    wait(200ms)
  }

  expect step(tab) == "Swing"
  tab.press("enter")
  expect step(tab) == "Bake"
}

// Times are in tenths of a second, so that many presses come at just half a second.
test "in any run of presses, only a key that begins within half a second of another is ignored" {
  set_time_limit(240s)
  tab = open_kitchen()
  tab.focus(main_button)
  keys_first = [Presser.enter, Presser.space, Presser.mouse, Presser.finger]
  var rng = random.new(1), now = 0, keys_work_from = 0, steps_taken = 0
  for _ in 0..60 {
    presser = keys_first[rng.below(if rng.chance(0.7) { 2 } else { 4 })]
    match presser {
      :enter | :space => {
        tenths = if rng.chance(0.3) { rng.below(7) } else { 0 }
        hold(tab, presser.name, 100ms * tenths, is_repeating: true)

        // Enter works as it goes down, and Space as it's let go.
        if now >= keys_work_from {
          steps_taken += 1
          keys_work_from = now + 5 + if presser == :space { tenths } else { 0 }
        }

        now += tenths
      }
      :mouse | :finger => {
        press_at(tab, presser, middle_of(tab, main_button))
        steps_taken += 1
      }
    }

    expect step(tab) == Step.all[steps_taken % 4].label
    pause = rng.below(3)
    wait(100ms * pause)
    now += 1 + pause
  }
}

test "just after a key has worked the main button, New dough works, and so does Put it back" {
  set_time_limit(180s)
  tab = open_kitchen()
  tab.press_in("Lift it to the oven", "enter")
  expect step(tab) == "Swing"
  tab.press_in("New dough", "enter")
  expect step(tab) == "Pat"

  pat_out(tab)
  slap(tab)
  for _ in 0..2 {
    tab.press("enter")
    expect step(tab) == "Eat"
    tab.press_in("Put it back", "enter")
  }
}
