// Taking a bread out, and putting it back on the wall.
import ../motion/sheet { tick_seconds }
import ../motion/vector { Vector }
import ../rules/slap { Slap }
import ../rules/verdict { Verdict }
import ./baker {
  aimed, count_stuck, floured, hung, oven_of, patted, press_all_over, slapped_by_button, verdict_in,
}
import ./kitchen { Kitchen, let_go }
import ./report { Report }
import ./stage

// Takes the bread out, leaves it on the plate for this long, and puts it back.
fn visit_plate(edit game: Kitchen, seconds: F64) -> Report {
  game.make(:take_out)
  game.advance(seconds)
  served = Report.on(game)
  game.make(:put_back)
  served
}

test "warm dough that's put back after a minute becomes the classic that it would have been" {
  set_time_limit(120s)
  var game = slapped_by_button(hung(patted()))
  game.advance(8.0)
  var left_in = copy game
  served = visit_plate(edit game, 60.0)
  expect served.verdict == :raw and served.tasting.doughy == 100
  back = Report.on(game)
  expect back.step == :bake and back.seconds_baked == 8
  expect back.stuck_percent == 100 and back.tasting.doughy == 100

  game.advance(12.0)
  left_in.advance(12.0)
  expect game.naan == left_in.naan
  again = visit_plate(edit game, 0.0)
  expect again == visit_plate(edit left_in, 0.0) and again.verdict == :classic
  expect again.slap == Slap { force: 50, degrees: 397, was_let_go: false }
}

test "one round is judged afresh each time, and still falls at about 32 seconds" {
  set_time_limit(120s)
  var game = slapped_by_button(hung(patted()))
  for (seconds, name) in [(8.0, Verdict.raw), (6.5, :pillow), (5.5, :classic), (6.0, :leopard)] {
    game.advance(seconds)
    expect visit_plate(edit game, 1.0).verdict == name
  }

  while count_stuck(game) > 0 { game.advance(tick_seconds) }
  expect 31 <= oven_of(game).seconds() <= 32
}

test "a low round goes back down by the coals, and its first slap earns the baker's pride" {
  set_time_limit(120s)
  var game = let_go(aimed(hung(patted()), Vector(0.0, 900.0)), 50)
  game.advance(8.0)
  points = game.naan.sheet.points
  expect game.naan.sheet.bounds().middle().y > stage.middle.y + 40.0

  game.make(:take_out)
  first = Report.on(game).slap else panic("the plate gives no slap")
  expect first.force == 50 and 414 <= first.degrees <= 418
  game.advance(5.0)
  expect game.naan.sheet.bounds().middle().distance_to(stage.middle) < 0.1
  game.make(:put_back)
  expect game.naan.sheet.points == points
  game.advance(12.0)
  served = visit_plate(edit game, 0.0)
  expect served.verdict == :pride and served.slap == first
}

test "a hard slap isn't repeated, however often its bread is put back" {
  set_time_limit(120s)
  var game = let_go(hung(patted()), 80)
  game.advance(8.0)
  naan = game.naan
  for _ in 0..10 { _ = visit_plate(edit game, 0.5) }
  expect game.naan == naan and oven_of(game).seconds() == 8 and game.take_cues().is_empty()
}

// The bread that's left in is the model. These are still spreading, sagging, loose or peeling.
test "a bread that's forever being put back moves, bakes and peels like one that's left in" {
  set_time_limit(180s)
  (force, is_floured) = each((100, false), (0, false), (50, true))
  var shaped = if is_floured { floured(patted(), bottom: 200) } else { patted() }
  baker.tap(edit shaped, :fingertip, stage.middle)
  var game = let_go(hung(shaped), force)
  var left_in = copy game
  while count_stuck(left_in) > 0 {
    expect visit_plate(edit game, 0.2).step == :eat
    game.advance(23.0 * tick_seconds)
    left_in.advance(23.0 * tick_seconds)
    expect game.naan == left_in.naan and game.scene == left_in.scene
  }
}

test "missed dough can be pressed on for what's left of the six seconds, and no longer" {
  set_time_limit(120s)
  var game = let_go(hung(patted()), 0)
  game.advance(4.0)
  game.make(:take_out)
  press_all_over(edit game)
  game.advance(10.0)
  game.make(:put_back)
  expect count_stuck(game) == 1600 and Report.on(game).seconds_to_press == 2

  var late = copy game
  press_all_over(edit game)
  expect count_stuck(game) == 2400
  late.advance(2.0)
  _ = visit_plate(edit late, 1.0)
  press_all_over(edit late)
  expect count_stuck(late) == 1600
}

test "a palm that was down when the bread came out doesn't sweep it when it's back" {
  var game = let_go(hung(patted()), 0)
  game.make(:press(:hand, Vector(0.0, 170.0)))
  _ = visit_plate(edit game, 1.0)
  game.make(:drag(Vector(480.0, 170.0)))
  expect count_stuck(game) == 1600
}

test "a lost bread can't be put back, whether it fell all the way or was taken out as it fell" {
  var game = slapped_by_button(hung(Kitchen()))
  game.advance(each(1.0, 5.0))
  expect visit_plate(edit game, 0.0).verdict == :fallen
  expect verdict_in(game, 2.0) == :fallen and game.take_cues() == [:fall]
  game.make(:put_back)
  expect game.scene is :plate(:fallen, _)
}

test "there's nothing to put back at the bench, in the swing or in the oven" {
  before = each(Kitchen(), hung(Kitchen()), slapped_by_button(hung(Kitchen())))
  var game = copy before
  game.make(:put_back)
  expect game == before
}
