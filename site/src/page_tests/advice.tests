// What the advice says as a bread is made.
import test_tabs { wait }
import ./helpers {
  advice, bake_until, cover, open_kitchen, pat_out, rest, slap, step, thickness_figures,
}

with test_tabs

test "a lifted ball is called heavy, a few pats aren't enough, and 56 are too many" {
  set_time_limit(240s)
  tab = open_kitchen()
  tab.click("Lift it to the oven")
  expect step(tab) == "Swing" and advice(tab) == "That's heavy dough for a wall. Brave."

  tab.click("New dough")
  wait(100ms)
  pat_out(tab, pats: 3)
  expect advice(tab) == "Keep going, and work out toward the thick edges."

  tab.click("New dough")
  wait(100ms)
  for _ in 0..4 {
    pat_out(tab)
    rest(tab)
  }

  expect thickness_figures(tab)[0] == "41%" and advice(tab) == "It's getting too thin to blister."
}

test "the advice follows an even round from its sag until it loses its grip" {
  set_time_limit(180s)
  tab = open_kitchen()
  pat_out(tab)
  rest(tab)
  slap(tab, hang: 3s)
  stages = [
    (2, "It sags, and then it grips."),
    (6, "It's heating up, and the thin spots are first."),
    (12, "Here come the blisters."),
    (20, "It's cooked through. Take it out when you like."),
    (28, "It's losing its grip!"),
  ]
  for (seconds, words) in stages {
    bake_until(tab, seconds)
    expect advice(tab) == words
  }
}

test "a wet round holds on for long enough to be told that it's charring" {
  set_time_limit(180s)
  tab = open_kitchen()
  pat_out(tab)
  rest(tab)
  cover(tab, "Water")
  slap(tab, hang: 3s)
  bake_until(tab, 34)
  expect advice(tab) == "It's charring fast."
}
