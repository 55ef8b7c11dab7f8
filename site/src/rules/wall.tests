// Each of these 1,000 patches weighs 120 mg, and grips with an eighth of its area.
fn even_dough(area: patch.Area) -> Dough { Dough(List.filled(1000, area), List.filled(1000, 1)) }

const all_stuck = List.filled(1000, true)
const level: List<Leverage> = List.filled(1000, 1)

fn count_stuck(stuck: [Bool]) -> Int { stuck.count(is_stuck => is_stuck) }

test "a load that equals the grip holds, and a milligram more doesn't" {
  expect grip(even_dough(960).patches[0]) == 120 and grip(even_dough(959).patches[0]) == 119
  expect count_stuck(peel(even_dough(960), all_stuck, level)) == 1000
  expect count_stuck(peel(even_dough(959), all_stuck, level)) == 0
}

test "the weight of loose patches falls on the rest, by their leverage" {
  dough = Dough([100, 100, 100], [1, 1, 1])
  expect loads(dough, [true, false, true], [3, 9, 1]) == [90_000, 0, 30_000]
  expect loads(dough, [false, false, false], [1, 1, 1]) == [0, 0, 0]
}

test "a heavier patch carries more, by its share times its leverage" {
  dough = Dough([100, 100, 100], [19_980, 39_980, 59_980])
  expect loads(dough, [true, true, true], [1, 1, 1]) == [20_000, 40_000, 60_000]
  expect loads(dough, [true, true, true], [5, 2, 1]) == [50_000, 40_000, 30_000]
}

test "one floured patch can bring down a bread that was only just holding" {
  var dough = even_dough(960)
  dough.change_moisture(7, -200)
  var stuck = peel(dough, all_stuck, level)
  expect count_stuck(stuck) == 999 and not stuck[7]
  for _ in 0..5 { stuck = peel(dough, stuck, level) }
  expect count_stuck(stuck) == 0
}
