// Steps that the kitchen's tests share. They nest in the order of the game, so a test shows how its
// bread was made, as in `slapped_by_button(hung(patted()))`.
//
// `let_go` is in kitchen.tests instead, since only there can it call a private method of Kitchen.
import ../motion/vector { Vector }
import ../rules/verdict { Verdict }
import ./kitchen { Kitchen }
import ./oven { Oven }
import ./stage
import ./touches { Tool }

pub fn tap(edit kitchen: Kitchen, tool: Tool, place: Vector) {
  kitchen.make(:press(tool, place))
  kitchen.make(:release)
  kitchen.advance(0.3)
}

pub fn pat_around(edit kitchen: Kitchen, pats: Int = 14) {
  for pat in 0..pats {
    offset = Vector.at_angle(F64(pat) * 2.4) * (kitchen.naan.sheet.length() * 0.28)
    tap(edit kitchen, :hand, stage.middle + offset)
    kitchen.advance(0.8)
  }
}

// An even round, which has had a moment to relax.
pub fn patted(pats: Int = 14) -> Kitchen {
  var kitchen = Kitchen()
  pat_around(edit kitchen, pats: pats)
  kitchen.advance(4.0)
  kitchen
}

// Scribbles on a round with a fingertip until it's at least this long, in millimeters.
pub fn scribbled_to(length: F64) -> Kitchen {
  var kitchen = patted(), turn = 0.0
  kitchen.make(:press(:fingertip, stage.middle))
  while kitchen.naan.sheet.length() < length {
    kitchen.make(:drag(stage.middle + Vector((turn * 2.1).sin(), (turn * 1.3).cos()) * 190.0))
    kitchen.advance(0.1)
    turn += 1.0
  }

  kitchen.make(:release)
  _ = kitchen.take_cues()
  kitchen
}

// Strokes a round all over, or else from its top down to about `bottom`. Its middle is at 200.
pub fn cover(edit kitchen: Kitchen, tool: Tool, bottom: Int = 325) {
  for y in 100..bottom by 25 {
    kitchen.make(:press(tool, Vector(120.0, F64(y))))
    kitchen.make(:drag(Vector(360.0, F64(y))))
  }
}

pub fn floured(take kitchen: Kitchen, bottom: Int = 325) -> Kitchen {
  cover(edit kitchen, :flour, bottom: bottom)
  kitchen
}

// Swings from side to side once a second, and doesn't let go.
pub fn swing_for(edit kitchen: Kitchen, seconds: Int) {
  kitchen.make(:press(:hand, stage.middle))
  for half in 0..2 * seconds {
    kitchen.make(:drag(stage.middle + Vector(if half % 2 == 0 { 60.0 } else { -60.0 }, 0.0)))
    kitchen.advance(0.5)
  }
}

// Lifts the dough, and waits until it hangs still.
pub fn hung(take kitchen: Kitchen) -> Kitchen {
  kitchen.make(:lift)
  kitchen.advance(3.0)
  kitchen
}

// Lifts the dough, swings it to each side and back, and waits for two seconds.
pub fn swung(take kitchen: Kitchen) -> Kitchen {
  kitchen.make(:lift)
  swing_for(edit kitchen, 1)
  kitchen.make(:drag(stage.middle))
  kitchen.advance(2.0)
  kitchen
}

// Drags hanging dough this far, and holds it there. Four seconds are enough for it to be still.
pub fn aimed(take kitchen: Kitchen, offset: Vector, seconds: F64 = 4.0) -> Kitchen {
  kitchen.make(:press(:hand, stage.middle))
  kitchen.make(:drag(stage.middle + offset))
  kitchen.advance(seconds)
  kitchen
}

// Slaps hanging dough by the main button, and forgets the cues so far.
pub fn slapped_by_button(take kitchen: Kitchen) -> Kitchen {
  kitchen.make(:slap)
  _ = kitchen.take_cues()
  kitchen
}

pub fn oven_of(kitchen: Kitchen) -> Oven {
  :oven(found) = kitchen.scene else panic("the bread isn't in the oven")
  found
}

pub fn count_stuck(game: Kitchen) -> Int { oven_of(game).stuck.count(is_stuck => is_stuck) }

// What a bread in the oven would be called, if it were taken out after this much longer.
pub fn verdict_in(take game: Kitchen, seconds: F64) -> Verdict {
  game.advance(seconds)
  game.make(:take_out)
  :plate(served, _) = game.scene else panic("the bread wasn't served")
  served
}

// Sweeps a palm over the whole wall.
pub fn press_all_over(edit game: Kitchen) {
  for y in 0..=400 by 80 {
    game.make(:press(:hand, Vector(0.0, F64(y))))
    game.make(:drag(Vector(stage.width, F64(y))))
    game.make(:release)
  }
}
