// A baker who lunges for a falling bread mustn't throw its verdict away.
import test_tabs { BrowserTab, wait }
import ./helpers {
  Presser, heading, let_go, main_button, middle_of, open_kitchen, pass, press_at, press_down, slap,
  step, take_out, thickness_figures,
}

with test_tabs

// Slaps on a whole ball, and returns in the frame in which its verdict appears.
fn lose_a_ball() -> BrowserTab {
  tab = open_kitchen()
  slap(tab)
  while not is_verdict_shown(tab) { wait(100ms) }
  tab
}

fn is_verdict_shown(tab: BrowserTab) -> Bool { heading(tab) == "Lost to the coals" }

test "a press just after a lost bread is served leaves its verdict, and a later one gives a ball" {
  set_time_limit(120s)
  is_by_key = each(false, true)
  tab = lose_a_ball()
  wait(300ms)
  if is_by_key { tab.press("enter") } else { tab.click("Bake another") }
  pass(tab, 3s)
  expect is_verdict_shown(tab) and tab.is_focused("Bake another")
  if is_by_key { tab.press("enter") } else { tab.click("Bake another") }
  expect step(tab) == "Pat"
}

// Frames are a tenth of a second apart, so these are the second's first, its last and the next.
test "however it's pressed, the main button works exactly when the verdict has had its second" {
  set_time_limit(180s)
  (presser, delay) = (each(Presser.all), each(0ms, 900ms, 1s))
  tab = lose_a_ball()
  wait(delay)
  press_at(tab, presser, middle_of(tab, main_button))
  pass(tab, 1s)
  expect step(tab) == if delay < 1s { "Eat" } else { "Pat" }
  expect tab.is_focused(main_button)
}

test "a press that's held until the second is over isn't saved for then, and the next one works" {
  set_time_limit(120s)
  presser = each(Presser.all)
  tab = lose_a_ball()
  wait(900ms)
  press_down(tab, presser, middle_of(tab, main_button))
  wait(200ms)
  if presser is :enter | :space { tab.key_repeat(presser.name) }
  let_go(tab, presser)
  pass(tab, 1s)
  expect is_verdict_shown(tab)
  press_at(tab, presser, middle_of(tab, main_button))
  expect step(tab) == "Pat"
}

test "a key that did nothing in a lost bread's second doesn't make the next one wait" {
  set_time_limit(120s)
  is_held_from_fall = each(false, true)
  tab = open_kitchen()
  slap(tab)
  if is_held_from_fall { tab.key_down("space") }
  while not is_verdict_shown(tab) { wait(100ms) }
  wait(800ms)
  if is_held_from_fall { tab.key_up("space") } else { tab.press("space") }
  wait(200ms)
  expect is_verdict_shown(tab)
  tab.press("enter")
  expect step(tab) == "Pat"
}

test "New dough works at once after a lost bread is served, and so does the main button then" {
  set_time_limit(120s)
  tab = lose_a_ball()
  wait(300ms)
  tab.click("New dough")
  expect step(tab) == "Pat"
  tab.click("Lift it to the oven")
  expect step(tab) == "Swing"
}

test "the main button works at once for a bread that the baker took out, even as it fell" {
  set_time_limit(120s)
  (delay, verdict) = each((0ms, "Warm dough"), (1400ms, "Lost to the coals"))
  tab = open_kitchen()
  tab.click("Lift it to the oven")
  pass(tab, 1s)
  tab.click("Slap it on the wall")
  wait(delay + 100ms)
  take_out(tab)
  expect heading(tab) == verdict
  tab.click("Bake another")
  expect step(tab) == "Pat"
}

test "a lost bread's second stands still while the menu is open" {
  set_time_limit(120s)
  tab = lose_a_ball()
  tab.click("Menu 1/11")
  pass(tab, 5s)
  tab.press("escape")
  wait(250ms)
  tab.click("Bake another")
  wait(1100ms)
  expect is_verdict_shown(tab)
  tab.click("Bake another")
  expect step(tab) == "Pat" and thickness_figures(tab) == ["0%", "0%", "100%"]
}
