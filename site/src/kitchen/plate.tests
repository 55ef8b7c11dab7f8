// Each of these follows the recipe that the page gives for a verdict.
import ../motion/vector { Vector }
import ./baker { patted, slapped, tap }
import ./kitchen { Kitchen }
import ./report { Report }
import ./stage

fn verdict_after(take shaped: Kitchen, seconds: F64) -> Verdict {
  baker.verdict_in(slapped(shaped), seconds)
}

test "an even naan passes through six verdicts as it bakes" {
  set_time_limit(120s)
  (seconds, expected) = each(
    (8.0, Verdict.raw),
    (14.0, Verdict.pillow),
    (20.0, Verdict.classic),
    (25.0, Verdict.leopard),
    (30.0, Verdict.burnt),
    (45.0, Verdict.fallen),
  )
  expect verdict_after(patted(), seconds) == expected
}

test "five fingerprints make a signature" {
  set_time_limit(120s)
  var game = patted()
  for i in 0..5 {
    tap(edit game, :fingertip, Vector(180.0 + 30.0 * F64(i), 220.0))
  }

  expect verdict_after(game, 20.0) == :signature
}

test "flour all over makes a flatbread" {
  set_time_limit(120s)
  expect verdict_after(baker.floured(patted()), 15.0) == :flatbread
}

test "patting and resting for long enough makes a cracker" {
  set_time_limit(120s)
  var game = patted()
  for _ in 0..2 {
    game.advance(15.0)
    baker.pat_around(edit game)
  }

  expect verdict_after(game, 13.0) == :cracker
}

// Without the water, most of these would fall off the wall.
test "patting one spot and wetting it all makes the worst of both, on any side and at any pace" {
  set_time_limit(180s)
  (offset, pause) = each(
    (Vector(20.0, 0.0), 0.0),
    (Vector(-40.0, 0.0), 0.5),
    (Vector(0.0, 30.0), 0.2),
    (Vector(0.0, -40.0), 0.0),
  )
  var game = Kitchen()
  for _ in 0..30 {
    tap(edit game, :hand, stage.middle + offset)
    game.advance(pause)
  }

  baker.cover(edit game, :water)
  expect verdict_after(game, 20.0) == :lopsided
}

// Holds the dough as low as it goes, and swings it until the meter reads this much.
fn let_go_low(take game: Kitchen, force: Int, reach: F64) -> Kitchen {
  game.make(:press(:hand, stage.middle))
  game.make(:drag(stage.middle + Vector(0.0, 200.0)))
  game.advance(1.0)
  var ticks = 0
  while Report.on(game).force < force {
    game.make(:drag(stage.middle + Vector(if ticks / 24 % 2 == 0 { reach } else { -reach }, 200.0)))
    game.advance(1.0 / 60.0)
    ticks += 1
  }

  game.make(:release)
  game
}

test "a clean slap that's let go by the coals makes the baker's pride, however wide the swing" {
  set_time_limit(180s)
  round = baker.hung(patted())
  for (force, reach) in [(40, 30.0), (40, 110.0), (60, 30.0), (60, 110.0)] {
    expect baker.verdict_in(let_go_low(round, force, reach), 20.0) == :pride
  }
}

test "the same bread is only a classic if the slap was a little soft or hard, even if it's rescued" {
  set_time_limit(120s)
  var game = let_go_low(baker.hung(patted()), each(39, 61), 60.0)
  game.advance(1.0)
  baker.press_all_over(edit game)
  expect baker.count_stuck(game) == 2400 and baker.oven_of(game).slap.degrees >= 410
  expect baker.verdict_in(game, 19.0) == :classic
}

test "the main button makes only a classic, even by the coals" {
  set_time_limit(120s)
  var game = baker.hung(patted())
  game.make(:press(:hand, stage.middle))
  game.make(:drag(stage.middle + Vector(0.0, 200.0)))
  game.advance(3.0)
  game.make(:slap)
  expect baker.oven_of(game).slap.degrees >= 410 and baker.verdict_in(game, 20.0) == :classic
}
