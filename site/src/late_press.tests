// A baker who lunges for a falling bread mustn't throw its verdict away.
import test_tabs { BrowserTab, css, wait }
import ./helpers { open_kitchen, pass, slap, step }

with test_tabs

// Slaps on a whole ball, and returns in the frame in which its verdict appears.
fn lose_a_ball() -> BrowserTab {
  tab = open_kitchen()
  slap(tab)
  while not is_verdict_shown(tab) { wait(100ms) }
  tab
}

fn is_verdict_shown(tab: BrowserTab) -> Bool { tab.texts(css("h2")) == ["Lost to the coals"] }

test "a press just after a lost bread lands leaves its verdict, and a later one gives a new ball" {
  set_time_limit(120s)
  is_by_key = each(false, true)
  tab = lose_a_ball()
  wait(300ms)
  if is_by_key { tab.press("enter") } else { tab.click("Bake another") }
  pass(tab, 3s)
  expect is_verdict_shown(tab) and tab.is_focused("Bake another")
  if is_by_key { tab.press("enter") } else { tab.click("Bake another") }
  expect step(tab) == "Pat"
}
