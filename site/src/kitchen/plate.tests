// Each of these follows the recipe that the page gives for a verdict.
import ../motion/vector { Vector }
import ./baker {
  aimed, count_stuck, cover, floured, hung, oven_of, pat_around, patted, press_all_over,
  slapped_by_button, swung, tap, verdict_in,
}
import ./kitchen { Kitchen }
import ./report { Report }
import ./stage

const down = Vector(0.0, 200.0)

fn swing_slap_and_bake(take shaped: Kitchen, seconds: F64) -> Verdict {
  verdict_in(slapped_by_button(swung(shaped)), seconds)
}

test "README.md's example makes a classic" {
  set_time_limit(120s)
  expect verdict_in(slapped_by_button(hung(patted())), 20.0) == :classic
}

test "an even naan passes through six verdicts as it bakes" {
  set_time_limit(120s)
  (seconds, expected) = each(
    (8.0, Verdict.raw),
    (14.0, Verdict.pillow),
    (20.0, Verdict.classic),
    (25.0, Verdict.leopard),
    (30.0, Verdict.burnt),
    (45.0, Verdict.fallen),
  )
  expect swing_slap_and_bake(patted(), seconds) == expected
}

test "five fingerprints make a signature" {
  set_time_limit(120s)
  var game = patted()
  for i in 0..5 {
    tap(edit game, :fingertip, Vector(180.0 + 30.0 * F64(i), 220.0))
  }

  expect swing_slap_and_bake(game, 20.0) == :signature
}

test "flour all over makes a flatbread" {
  set_time_limit(120s)
  expect swing_slap_and_bake(floured(patted()), 15.0) == :flatbread
}

test "patting and resting for long enough makes a cracker" {
  set_time_limit(120s)
  var game = patted()
  for _ in 0..2 {
    game.advance(15.0)
    pat_around(edit game)
  }

  expect swing_slap_and_bake(game, 13.0) == :cracker
}

// Without the water, most of these would fall off the wall.
test "patting one spot and wetting it all makes the worst of both, on any side and at any pace" {
  set_time_limit(180s)
  (offset, pause) = each(
    (Vector(20.0, 0.0), 0.0),
    (Vector(-40.0, 0.0), 0.5),
    (Vector(0.0, 30.0), 0.2),
    (Vector(0.0, -40.0), 0.0),
  )
  var game = Kitchen()
  for _ in 0..30 {
    tap(edit game, :hand, stage.middle + offset)
    game.advance(pause)
  }

  cover(edit game, :water)
  expect swing_slap_and_bake(game, 20.0) == :lopsided
}

// Holds the dough as low as it goes, and swings it until the meter reads this much.
fn let_go_low(take hanging: Kitchen, force: Int, reach: F64) -> Kitchen {
  var game = aimed(hanging, down, seconds: 1.0), ticks = 0
  while Report.on(game).force < force {
    side = if ticks / 24 % 2 == 0 { reach } else { -reach }
    game.make(:drag(stage.middle + down + Vector(side, 0.0)))
    game.advance(1.0 / 60.0)
    ticks += 1
  }

  game.make(:release)
  game
}

test "a clean slap that's let go by the coals makes the baker's pride, however wide the swing" {
  set_time_limit(180s)
  round = hung(patted())
  for (force, reach) in [(40, 30.0), (40, 110.0), (60, 30.0), (60, 110.0)] {
    expect verdict_in(let_go_low(round, force, reach), 20.0) == :pride
  }
}

test "the same bread is only a classic if the slap was a little soft or hard, even if it's rescued" {
  set_time_limit(120s)
  var game = let_go_low(hung(patted()), each(39, 61), 60.0)
  game.advance(1.0)
  press_all_over(edit game)
  expect count_stuck(game) == 2400 and oven_of(game).slap.degrees >= 410
  expect verdict_in(game, 19.0) == :classic
}

test "the main button makes only a classic, even by the coals" {
  set_time_limit(120s)
  game = slapped_by_button(aimed(hung(patted()), down, seconds: 3.0))
  expect oven_of(game).slap.degrees >= 410 and verdict_in(game, 20.0) == :classic
}
