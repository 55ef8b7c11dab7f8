import ../rules/patch { degree }
import ./baker { aimed, oven_of, patted, slapped_by_button, swung }
import ./kitchen { Kitchen }

test "a ball that was never patted out is too heavy for its grip" {
  var game = slapped_by_button(swung(Kitchen()))
  game.advance(0.6)
  expect not oven_of(game).stuck.has(true)
}

test "a good naan sags, then holds still, and peels from the top once it has dried" {
  set_time_limit(120s)
  var game = slapped_by_button(swung(patted()))
  game.advance(0.5)
  landed = game.naan.sheet.bounds().bottom
  game.advance(4.5)
  set = game.naan.sheet.bounds().bottom
  early_strain = oven_of(game).strain_percent(game.naan)
  expect set > landed + 5.0

  game.advance(20.0)
  expect game.naan.sheet.bounds().bottom.is_near(set, 0.1) and not oven_of(game).stuck.has(false)
  expect oven_of(game).strain_percent(game.naan) > early_strain + 15

  while not oven_of(game).stuck.has(false) { game.advance(0.1) }
  first = oven_of(game).stuck.find(false) else panic("the loop ends when one is loose")
  expect game.naan.sheet.patch(first).middle().y < game.naan.sheet.middle().y
  game.advance(0.2)
  expect game.naan.curls[mesh.patches[first].a] > 0.0 and game.naan.curls[0] == 0.0
}

test "a fingerprint stays flat and browns faster, while the dough beside it blisters" {
  set_time_limit(120s)
  var game = patted()
  baker.tap(edit game, :fingertip, game.naan.sheet.patch(0).middle())
  game = slapped_by_button(swung(game))
  game.advance(20.0)
  (print, beside) = (game.naan.dough.patches[0], game.naan.dough.patches[200])
  expect print.steam == 0 and beside.rise() > 50
  expect print.browning > beside.browning * 3 / 2
}

test "a bread that's let go at the end of a wild swing still lands on the wall" {
  var game = patted()
  game.make(:lift)
  game = aimed(game, Vector(each(-9000.0, 9000.0), 9000.0) - stage.middle, seconds: 0.8)
  game.make(:release)
  box = game.naan.sheet.bounds()
  expect box.left > 0.0 and box.right < stage.width and box.bottom < stage.coals_top
}

test "a fingerprint that's made in the ball is still there once it has been patted out" {
  var game = Kitchen()
  baker.tap(edit game, :fingertip, game.naan.sheet.patch(0).middle())
  baker.pat_around(edit game)
  patches = slapped_by_button(swung(game)).naan.dough.patches
  expect patches[0].gauge() == :thin and patches[200].gauge() == :right
}

test "a loose patch is heated only by the air" {
  var round = Naan { ..Naan(), sheet: Sheet(stage.middle, 100.0) }
  var oven = Oven(edit round, 50, false)
  oven.stuck[0] = false
  for _ in 0..6 { oven.tick(edit round) }

  // The air is 225 degrees hotter than fresh dough, and the wall there is 378 hotter.
  rises = round.dough.patches.map(piece => F64(piece.heat - 25 * degree))
  expect (rises[0] / rises[1]).is_near(225.0 / 378.0, 0.03)
}

test "the part that's on the wall is rounded down, but is 0 only once the last patch has gone" {
  (count, percent) = each((2400, 100), (2399, 99), (48, 2), (47, 1), (1, 1), (0, 0))
  var ball = Naan()
  oven = Oven { ..Oven(edit ball, 50, false), stuck: List.filled_by(2400, i => i < count) }
  expect oven.stuck_percent() == percent
}
