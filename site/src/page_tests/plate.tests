// What the plate says and shows.
import test_tabs { BrowserTab, css, wait }
import ../motion/vector { Vector }
import ./helpers {
  bake_until, color, doneness, fluff, heading, open_kitchen, pass, pat_out, rest, slap, take_out,
  tap,
}

with test_tabs

test "a bread that's raw on one side and burnt on the other is the worst of both" {
  set_time_limit(180s)
  tab = open_kitchen()
  for _ in 0..20 { tap(tab, 270.0, 200.0) }
  slap(tab)
  pass(tab, 20s)
  take_out(tab)
  expect doneness(tab)[1..] == ["28%", "29%"]
  expect heading(tab) == "Worst of both"
  expect tab.texts(css(".how"))
    == ["Raw and burnt parts together spoil most of it. Pat it more evenly."]
  tab.click("Menu 1/11")
  expect tab.texts(css(".baked b")) == ["Worst of both"]
}

test "a soft pillow is doughy in places, whether that's its loose rim or where it's thickest" {
  set_time_limit(180s)
  (is_fluffed, time) = each((true, 19500ms), (false, 14200ms))
  tab = open_kitchen()
  pat_out(tab)
  if is_fluffed { fluff(tab) } else { slap(tab) }
  pass(tab, time)
  take_out(tab)
  expect heading(tab) == "Soft pillow"
  expect tab.texts(css(".how")) == ["Pale and tender, and still a little doughy in places."]
}

// The first three places along the bread's middle rows that have a green leaf on them.
fn find_leaves(tab: BrowserTab) -> List<Vector> {
  var leaves = List<Vector>()
  for y in 170..230 by 5 {
    for x in 190..290 by 5 {
      seen = color(tab, F64(x), F64(y))
      if seen.g > seen.r + 20 { leaves.push(Vector(F64(x), F64(y))) }
      if leaves.size == 3 { return leaves }
    }
  }

  panic("the bread has too little garnish")
}

test "the thickness map hides the garnish, but leaves the butter on and the name as it was" {
  set_time_limit(180s)
  tab = open_kitchen()
  pat_out(tab)
  rest(tab)
  slap(tab, hang: 3s)
  bake_until(tab, 20)
  take_out(tab)
  tab.click("Garlic butter")
  pass(tab, 3s)
  leaves = find_leaves(tab)

  tab.click("Show thickness on the naan")
  wait(200ms)
  for leaf in leaves {
    seen = color(tab, leaf.x, leaf.y)
    expect seen.r > seen.g > 170 and seen.b < 130
  }

  expect tab.is_checked("Garlic butter") and heading(tab) == "Tandoori classic"
}
