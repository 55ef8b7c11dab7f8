import ../motion/sheet { Sheet, bounds_of }
import ./baker { patted, swing_for }
import ./kitchen { Kitchen }
import ./report { Report }

fn hanging_after(seconds_of_swinging: Int) -> Sheet {
  var game = patted()
  game.make(:lift)
  swing_for(edit game, seconds_of_swinging)
  game.make(:cancel)
  game.advance(5.0)
  game.naan.sheet
}

// The width of the dough at some fraction of the way down it.
fn width_at(dough: Sheet, part: F64) -> F64 {
  level = dough.bounds().top + part * dough.bounds().height()
  bounds_of(dough.points.filter(point => point.y.is_near(level, 5.0))).width()
}

test "swinging draws a round out into a teardrop, which is narrow at the top" {
  (still, swung) = (hanging_after(0), hanging_after(3))
  expect swung.bounds().height() > still.bounds().height() + 40.0
  expect width_at(swung, 0.2) < 0.65 * width_at(swung, 0.75)
}

test "no amount of swinging makes it too long for the wall" {
  expect hanging_after(30).bounds().bottom < stage.coals_top
}

fn force(game: Kitchen) -> Int { Report.on(game).force }

test "brisk swinging fills the force in about three seconds, and it empties in about four" {
  set_time_limit(120s)
  var game = Kitchen()
  game.make(:lift)
  expect force(game) == 0
  for filled in [33, 66, 100, 100] {
    swing_for(edit game, 1)
    expect filled - 2 <= force(game) <= filled
  }

  game.advance(2.0)
  expect 45 <= force(game) <= 55
  game.advance(1.5)
  expect force(game) > 0
  game.advance(0.5)
  expect force(game) == 0
}

// Drags at a steady speed for half a second, and returns the most force that was shown.
fn most_force_in_drag(offset: Vector) -> Int {
  var game = Kitchen(), most = 0
  game.make(:lift)
  game.advance(0.5)
  game.make(:press(:hand, stage.middle))
  for tick in 1..=30 {
    game.make(:drag(stage.middle + offset * (F64(tick) / 30.0)))
    game.advance(tick_seconds)
    most = max(most, force(game))
  }

  most
}

test "a slow drag builds no force, and nor does one that's mostly up or down" {
  expect most_force_in_drag(Vector(85.0, 0.0)) > 0
  offset = each(Vector(30.0, 0.0), Vector(0.0, 180.0), Vector(0.0, -180.0), Vector(30.0, 180.0))
  expect most_force_in_drag(offset) == 0
}

test "a hand that's going to its resting place builds no force" {
  var ball = Naan()
  var swing = Swing { ..Swing(ball), hand: resting_place + Vector(100.0, 0.0) }
  for _ in 0..10 { swing.tick(edit ball) }
  expect swing.force() == 0
}
