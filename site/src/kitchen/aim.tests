// Where on the wall a bread can be slapped.
import ../motion/sheet { tick_seconds }
import ../motion/vector { Vector }
import ./baker { aimed, hung, patted, scribbled_to, verdict_in }
import ./kitchen { Kitchen, let_go }
import ./report { Report }
import ./stage

const up = Vector(0.0, -900.0)
const down = Vector(0.0, 900.0)

test "a round reads about 388 degrees at its highest and 417 at its lowest, with no force" {
  set_time_limit(120s)
  var game = aimed(hung(patted()), up)
  expect 387 <= Report.on(game).degrees <= 389
  game.make(:drag(stage.middle + down))
  for _ in 0..240 {
    game.advance(tick_seconds)
    expect Report.on(game).force == 0
  }

  expect 416 <= Report.on(game).degrees <= 418
}

test "any bread goes from the top of the wall to just above the coals, and hangs still there" {
  set_time_limit(120s)
  bread = hung(each(Kitchen(), patted(), scribbled_to(260.0)))
  expect aimed(bread, up).naan.sheet.bounds().top.is_near(16.0, 2.0)
  var low = aimed(bread, down)
  for _ in 0..10 {
    low.advance(0.2)
    expect low.naan.sheet.bounds().bottom.is_near(stage.coals_top - 16.0, 3.0)
  }
}

test "the heat that's shown is the wall's where the middle lands, even if it has to land higher" {
  set_time_limit(120s)
  var game = aimed(hung(patted()), down)
  baker.swing_for(edit game, 3)
  game.make(:drag(stage.middle + down))
  game.advance(0.5)
  (shown, held) = (Report.on(game).degrees, game.naan.sheet.middle())
  game.make(:release)
  landed = game.naan.sheet.middle()
  expect landed.y < held.y - 5.0 and F64(shown).is_near(350.0 + landed.y / 3.72, 0.5)
}

fn seconds_to_leopard(take game: Kitchen) -> F64 {
  var seconds = 18.0
  game.advance(seconds)
  while verdict_in(game, 0.0) != :leopard {
    game.advance(0.1)
    seconds += 0.1
  }

  seconds
}

test "a low round gets its leopard spots about two seconds sooner than a high one" {
  set_time_limit(120s)
  round = hung(patted())
  (high, low) = (let_go(aimed(round, up), 50), let_go(aimed(round, down), 50))
  expect (seconds_to_leopard(high) - seconds_to_leopard(low)).is_near(2.0, 0.5)
}

fn expect_to_lie_clear(edit game: Kitchen, ticks: Int) {
  for _ in 0..ticks {
    game.advance(tick_seconds)
    box = game.naan.sheet.bounds()
    expect box.left > 0.0 and box.right < stage.width
    expect box.top > 0.0 and box.bottom < stage.coals_top
    expect game.naan.sheet.length() <= 314.0
  }
}

test "full-size dough that's slapped low and to one side lies clear, with any force" {
  set_time_limit(180s)
  taut = hung(scribbled_to(313.5))
  for (x, force) in [(-900.0, 100), (900.0, 50), (-900.0, 0)] {
    var game = let_go(aimed(taut, Vector(x, 900.0)), force)
    expect_to_lie_clear(edit game, 300)
  }
}

fn count_folded(game: Kitchen) -> Int {
  List.filled_by(2400, i => game.naan.sheet.patch(i).area()).count(area => area <= 0.0)
}

test "a round that's let go as it's flung about lies clear, and the slap folds none of it" {
  set_time_limit(180s)
  var game = hung(patted())
  game.make(:press(:hand, stage.middle))
  for tick in 0..190 {
    side = Vector(if tick / 36 % 2 == 0 { -900.0 } else { 900.0 }, 0.0)
    game.make(:drag(stage.middle + side + if tick / 25 % 2 == 0 { up } else { down }))
    game.advance(tick_seconds)
    if tick % 12 != 5 { continue }
    for force in [0, 100] {
      var landed = let_go(game, force)
      expect_to_lie_clear(edit landed, 30)
      expect count_folded(landed) <= count_folded(game)
    }
  }
}
