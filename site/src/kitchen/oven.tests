import ./baker { aimed, oven_of, patted, slapped_by_button, swung }
import ./kitchen { Kitchen }

test "a ball that was never patted out is too heavy for its grip" {
  var game = slapped_by_button(swung(Kitchen()))
  game.advance(0.6)
  expect not oven_of(game).stuck.has(true)
}

test "a good naan sags, then holds still, and peels from the top once it has dried" {
  set_time_limit(120s)
  var game = slapped_by_button(swung(patted()))
  game.advance(0.5)
  landed = game.naan.sheet.bounds().bottom
  game.advance(4.5)
  set = game.naan.sheet.bounds().bottom
  early_strain = oven_of(game).strain_percent(game.naan)
  expect set > landed + 5.0

  game.advance(20.0)
  expect game.naan.sheet.bounds().bottom.is_near(set, 0.1) and not oven_of(game).stuck.has(false)
  expect oven_of(game).strain_percent(game.naan) > early_strain + 15

  while not oven_of(game).stuck.has(false) { game.advance(0.1) }
  first = oven_of(game).stuck.find(false) else panic("the loop ends when one is loose")
  expect game.naan.sheet.patch(first).middle().y < game.naan.sheet.middle().y
  game.advance(0.2)
  expect game.naan.curls[mesh.patches[first].a] > 0.0 and game.naan.curls[0] == 0.0
}

test "a fingerprint stays flat and browns faster, while the dough beside it blisters" {
  set_time_limit(120s)
  var game = patted()
  baker.tap(edit game, :fingertip, game.naan.sheet.patch(0).middle())
  game = slapped_by_button(swung(game))
  game.advance(20.0)
  (print, beside) = (game.naan.dough.patches[0], game.naan.dough.patches[200])
  expect print.steam == 0 and beside.rise() > 50
  expect print.browning > beside.browning * 3 / 2
}

test "a bread that's let go at the end of a wild swing still lands on the wall" {
  var game = patted()
  game.make(:lift)
  game = aimed(game, Vector(each(-9000.0, 9000.0), 9000.0) - stage.middle, seconds: 0.8)
  game.make(:release)
  box = game.naan.sheet.bounds()
  expect box.left > 0.0 and box.right < stage.width and box.bottom < stage.coals_top
}

test "a fingerprint that's made in the ball is still there once it has been patted out" {
  var game = Kitchen()
  baker.tap(edit game, :fingertip, game.naan.sheet.patch(0).middle())
  baker.pat_around(edit game)
  patches = slapped_by_button(swung(game)).naan.dough.patches
  expect patches[0].gauge() == :thin and patches[200].gauge() == :right
}

test "fresh dough grips with 12.5 mg a square millimeter, and wet dough with half as much again" {
  var round = Naan { ..Naan(), sheet: Sheet(stage.middle, 100.0) }
  round.measure()
  on_wall = Oven(edit round, 50, false)

  // The round is 31,400 square millimeters, so 120 g hangs from a grip of 392 g, and then 589 g.
  expect on_wall.strain_percent(round) == 30
  for i in 0..mesh.patches.size { round.dough.change_moisture(i, 200) }
  expect on_wall.strain_percent(round) == 20
}

test "patches that have peeled add nothing to the grip" {
  var round = Naan { ..Naan(), sheet: Sheet(stage.middle, 100.0) }
  round.measure()
  var on_wall = Oven(edit round, 50, false)

  // The first 600 patches are the middle quarter of the round, which leaves a grip of 294 g.
  for i in 0..600 { on_wall.stuck[i] = false }
  expect on_wall.strain_percent(round) == 40
}

test "the wall is hotter toward the coals" {
  stuck = List.filled(2400, true)
  expect heats(stuck, Sheet(Vector(240.0, 40.0), 1.0))[0] == 360 * degree
  expect heats(stuck, Sheet(Vector(240.0, 336.0), 1.0))[0] == 440 * degree
}

test "a loose patch is heated only by the air" {
  var round = Naan { ..Naan(), sheet: Sheet(stage.middle, 100.0) }
  var on_wall = Oven(edit round, 50, false)
  on_wall.stuck[0] = false
  for _ in 0..6 { on_wall.tick(edit round) }

  // The air is 225 degrees hotter than fresh dough, and the wall there is 378 hotter.
  rises = round.dough.patches.map(piece => F64(piece.heat - 25 * degree))
  expect (rises[0] / rises[1]).is_near(225.0 / 378.0, 0.03)
}

test "the part that's on the wall is rounded down, but is 0 only once the last patch has gone" {
  (count, percent) = each((2400, 100), (2399, 99), (48, 2), (47, 1), (1, 1), (0, 0))
  var ball = Naan()
  on_wall = Oven { ..Oven(edit ball, 50, false), stuck: List.filled_by(2400, i => i < count) }
  expect on_wall.stuck_percent() == percent
}

test "a bread pulls hardest at its top, and beside a patch that has peeled" {
  round = Sheet(stage.middle, 100.0)
  downward = List.filled_by(2400, i => i).sorted_by(i => round.patch(i).middle().y.to_int_clamped())
  var stuck = List.filled(2400, true)
  whole = leverages(stuck, round)
  expect whole[downward[2399]] == 100 and whole[0] == 115 and 225 <= whole[downward[0]] <= 230

  // Patch 1 shares two corners with patch 0, and each of those loses a sixth of its hold.
  stuck[0] = false
  torn = leverages(stuck, round)
  expect 8 <= torn[1] - whole[1] <= 9 and torn[24..] == whole[24..]
}
