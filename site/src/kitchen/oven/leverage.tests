test "fresh dough grips with 12.5 mg a square millimeter, and wet dough with half as much again" {
  var round = Naan { ..Naan(), sheet: Sheet(stage.middle, 100.0) }
  round.measure()
  oven = Oven(edit round, 50, false)

  // The round is 31,400 square millimeters, so 120 g hangs from a grip of 392 g, and then 589 g.
  expect oven.strain_percent(round) == 30
  for i in 0..mesh.patches.size { round.dough.change_moisture(i, 200) }
  expect oven.strain_percent(round) == 20
}

test "patches that have peeled add nothing to the grip" {
  var round = Naan { ..Naan(), sheet: Sheet(stage.middle, 100.0) }
  round.measure()
  var oven = Oven(edit round, 50, false)

  // The first 600 patches are the middle quarter of the round, which leaves a grip of 294 g.
  for i in 0..600 { oven.stuck[i] = false }
  expect oven.strain_percent(round) == 40
}

test "a bread pulls hardest at its top, and beside a patch that has peeled" {
  round = Sheet(stage.middle, 100.0)
  downward = List.filled_by(2400, i => i).sorted_by(i => round.patch(i).middle().y.to_int_clamped())
  var stuck = List.filled(2400, true)
  whole = leverages(stuck, round)
  expect whole[downward[2399]] == 100 and whole[0] == 115 and 225 <= whole[downward[0]] <= 230

  // Patch 1 shares two corners with patch 0, and each of those loses a sixth of its hold.
  stuck[0] = false
  torn = leverages(stuck, round)
  expect 8 <= torn[1] - whole[1] <= 9 and torn[24..] == whole[24..]
}
