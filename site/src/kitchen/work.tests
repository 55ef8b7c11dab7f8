// Which of a baker's moves tighten the dough, and by how much. It's fully tight at 1,000.
import ../motion/vector { Vector }
import ./baker { swing_for }
import ./kitchen { Kitchen }
import ./stage
import ./touches { Tool }

fn touch(edit game: Kitchen, tool: Tool) {
  game.make(:press(tool, stage.middle))
  game.make(:release)
}

// Tightens a ball without spreading it, by holding it in a pull that has gone nowhere.
fn tight_ball() -> Kitchen {
  var game = Kitchen()
  game.make(:press(:hand, stage.middle))
  game.make(:drag(stage.middle + Vector(10.0, 0.0)))
  game.make(:drag(stage.middle))
  game.advance(9.0)
  game.make(:release)
  expect game.naan.dough.tightness == 1000
  game
}

test "a pat tightens the dough, a fingertip does a little, and water and flour don't" {
  (tool, tightness) = each((Tool.hand, 100), (Tool.fingertip, 8), (Tool.water, 0), (Tool.flour, 0))
  var game = Kitchen()
  touch(edit game, tool)
  expect game.naan.dough.tightness == tightness
}

test "a pull tightens the dough for as long as it's held" {
  var game = Kitchen()
  game.make(:press(:hand, stage.middle + Vector(45.0, 0.0)))
  game.make(:drag(stage.middle + Vector(90.0, 0.0)))
  game.advance(2.0)
  expect game.naan.dough.tightness == 240
  game.make(each(:release, :cancel))
  game.advance(1.0)
  expect game.naan.dough.tightness == 180
}

test "swinging tightens the dough, and it relaxes while it hangs still" {
  var game = Kitchen()
  game.make(:lift)
  game.advance(2.0)
  expect game.naan.dough.tightness == 0

  // The hand never stops, so every tick is work.
  game.make(:press(:hand, stage.middle))
  for turn in 0..8 {
    game.make(:drag(stage.middle + Vector(if turn % 2 == 0 { 60.0 } else { -60.0 }, 0.0)))
    game.advance(0.25)
  }

  expect game.naan.dough.tightness == 120
  game.advance(0.5)
  stilled = game.naan.dough.tightness
  game.advance(1.0)
  expect game.naan.dough.tightness == stilled - 60
}

fn length_gained_by_swinging(take game: Kitchen) -> F64 {
  game.make(:lift)
  game.advance(2.0)
  before = game.naan.sheet.length()
  swing_for(edit game, 2)
  game.make(:cancel)
  game.advance(4.0)
  game.naan.sheet.length() - before
}

test "tight dough keeps less of a swing" {
  expect 0.0 < length_gained_by_swinging(tight_ball()) < 0.5 * length_gained_by_swinging(Kitchen())
}

test "one rest relaxes the tightest dough, and no tool reaches it under the cloth" {
  var game = tight_ball()
  game.make(:rest)
  game.advance(1.0)
  covered = game.naan.dough
  for tool in Tool.all { touch(edit game, tool) }
  expect game.naan.dough == covered
  game.advance(1.1)
  expect game.naan.dough.tightness == 0
}
