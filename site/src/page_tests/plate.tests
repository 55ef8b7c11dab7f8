// What the plate says and shows.
import test_tabs { css }
import ./helpers { doneness, fluff, heading, open_kitchen, pass, pat_out, slap, take_out, tap }

with test_tabs

test "a bread that's raw on one side and burnt on the other is the worst of both" {
  set_time_limit(180s)
  tab = open_kitchen()
  for _ in 0..20 { tap(tab, 270.0, 200.0) }
  slap(tab)
  pass(tab, 20s)
  take_out(tab)
  expect doneness(tab)[1..] == ["28%", "29%"]
  expect heading(tab) == "Worst of both"
  expect tab.texts(css(".how"))
    == ["Raw and burnt parts together spoil most of it. Pat it more evenly."]
  tab.click("Menu 1/11")
  expect tab.texts(css(".baked b")) == ["Worst of both"]
}

test "a soft pillow is doughy in places, whether that's its loose rim or where it's thickest" {
  set_time_limit(180s)
  (is_fluffed, time) = each((true, 19500ms), (false, 14200ms))
  tab = open_kitchen()
  pat_out(tab)
  if is_fluffed { fluff(tab) } else { slap(tab) }
  pass(tab, time)
  take_out(tab)
  expect heading(tab) == "Soft pillow"
  expect tab.texts(css(".how")) == ["Pale and tender, and still a little doughy in places."]
}
