// However it's handled, dough stops growing at about 31 cm, which is as much as the wall can take.
import ../motion/sheet { tick_seconds }
import ../motion/vector { Vector }
import ./baker { patted, slapped_by_button, swing_for }
import ./kitchen { Kitchen }
import ./report { Report }
import ./stage

// Pats once a tick, since at a baker's pace this takes minutes.
fn patted_to_30_cm() -> Kitchen {
  var game = Kitchen(), angle = 0.0
  while game.naan.sheet.length() < 300.0 {
    offset = Vector.at_angle(angle) * (game.naan.sheet.length() * 0.28)
    game.make(:press(:hand, stage.middle + offset))
    game.make(:release)
    game.advance(tick_seconds)
    angle += 2.4
  }

  game.make(:rest)
  game.advance(2.2)
  game
}

// The page measures between a sample of the rim's points, so this measures between all points too.
fn expect_about_31_cm(game: Kitchen) {
  expect Report.on(game).length_cm == 31
  points = game.naan.sheet.points
  expect points.all(one => points.all(other => one.distance_to(other) < 325.0))
}

// Slaps the bread on, and leaves it until it has finished sagging.
fn expect_to_fit_the_wall(take hanging: Kitchen) {
  var game = slapped_by_button(hanging)
  game.advance(4.5)
  expect_about_31_cm(game)
  box = game.naan.sheet.bounds()
  expect box.left > 0.0 and box.right < stage.width
  expect box.top > 0.0 and box.bottom < stage.coals_top
}

// Throws the hand as far as it will go, to the left on even turns and to the right on odd ones.
fn fling(edit game: Kitchen, turn: Int) {
  game.make(:press(:hand, stage.middle))
  game.make(:drag(stage.middle + Vector(900.0, 900.0) * (if turn % 2 == 0 { -1.0 } else { 1.0 })))
}

test "a round that's patted to 30 cm and swung for 20 seconds stops at 31 cm" {
  set_time_limit(120s)
  var game = patted_to_30_cm()
  game.make(:lift)
  swing_for(edit game, 20)
  expect_about_31_cm(game)
  expect_to_fit_the_wall(game)
}

test "a round that's let go at the longest moment of a wild swing still fits the wall" {
  set_time_limit(120s)
  var game = each(patted(), patted_to_30_cm())
  game.make(:lift)
  var at_longest = copy game
  for turn in 0..16 {
    fling(edit game, turn)
    for _ in 0..36 {
      game.advance(tick_seconds)
      if game.naan.sheet.length() > at_longest.naan.sheet.length() { at_longest = game }
    }
  }

  expect_about_31_cm(at_longest)
  expect_to_fit_the_wall(at_longest)
}

test "dough that's taut under its own weight hangs still, and isn't crumpled" {
  set_time_limit(120s)
  var game = patted_to_30_cm()
  game.make(:lift)
  for turn in 0..8 {
    fling(edit game, turn)
    game.advance(0.5)
  }

  game.make(:cancel)
  game.advance(8.0)
  before = game.naan.sheet
  game.advance(tick_seconds)
  expect_about_31_cm(game)
  for i, point in game.naan.sheet.points { expect point.distance_to(before.points[i]) < 0.1 }
  for i in 0..game.naan.dough.patches.size { expect game.naan.sheet.patch(i).area() > 0.0 }
}

test "a pull can't draw a 30 cm round past 31 cm, even while it's held" {
  set_time_limit(120s)
  var game = patted_to_30_cm()
  game.make(:press(:hand, stage.middle + Vector(135.0, 0.0)))
  game.make(:drag(stage.middle + Vector(900.0, 0.0)))
  game.advance(3.0)
  expect_about_31_cm(game)
}

test "a fingertip is silent on taut dough, and prints and is heard on a 20 cm round" {
  set_time_limit(120s)
  var game = patted()
  _ = game.take_cues()
  baker.tap(edit game, :fingertip, stage.middle)
  expect game.naan.prints.size == 1 and game.take_cues() == [:touch(:fingertip, stage.middle)]

  game = baker.scribbled_to(313.5)
  before = game.naan
  game.make(:press(:fingertip, stage.middle + Vector(30.0, 10.0)))
  expect game.naan == before
  expect game.take_cues().is_empty()
}

test "dough that's shown as 31 cm is only reported as taut once it takes no print" {
  set_time_limit(120s)
  var game = patted_to_30_cm(), prints_at_31_cm = 0
  for i in 0..2000 {
    before = Report.on(game)
    _ = game.take_cues()
    game.make(:press(:fingertip, stage.middle + Vector.at_angle(F64(i) * 2.4) * F64(i % 120)))
    expect game.take_cues().is_empty() == before.is_taut
    if before.is_taut { break }
    if before.length_cm == 31 { prints_at_31_cm += 1 }
    game.advance(tick_seconds)
  }

  expect prints_at_31_cm > 0 and Report.on(game).is_taut
}
