// Steps that the kitchen's tests share.
import ../motion/vector { Vector }
import ./kitchen { Kitchen }
import ./oven { Oven }
import ./stage
import ./touches { Tool }

pub fn tap(edit kitchen: Kitchen, tool: Tool, place: Vector) {
  kitchen.make(:press(tool, place))
  kitchen.make(:release)
  kitchen.advance(0.3)
}

pub fn pat_around(edit kitchen: Kitchen) {
  for pat in 0..14 {
    offset = Vector.at_angle(F64(pat) * 2.4) * (kitchen.naan.sheet.length() * 0.28)
    tap(edit kitchen, :hand, stage.middle + offset)
    kitchen.advance(0.8)
  }
}

// An even round, which has had a moment to relax.
pub fn patted() -> Kitchen {
  var kitchen = Kitchen()
  pat_around(edit kitchen)
  kitchen.advance(4.0)
  kitchen
}

// Scribbles on a round with a fingertip until it's at least this long, in millimeters.
pub fn scribbled_to(length: F64) -> Kitchen {
  var kitchen = patted(), turn = 0.0
  kitchen.make(:press(:fingertip, stage.middle))
  while kitchen.naan.sheet.length() < length {
    kitchen.make(:drag(stage.middle + Vector((turn * 2.1).sin(), (turn * 1.3).cos()) * 190.0))
    kitchen.advance(0.1)
    turn += 1.0
  }

  kitchen.make(:release)
  _ = kitchen.take_cues()
  kitchen
}

// Strokes a round all over, or else from its top down to about `bottom`. Its middle is at 200.
pub fn cover(edit kitchen: Kitchen, tool: Tool, bottom: Int = 325) {
  for y in 100..bottom by 25 {
    kitchen.make(:press(tool, Vector(120.0, F64(y))))
    kitchen.make(:drag(Vector(360.0, F64(y))))
  }
}

pub fn floured(take kitchen: Kitchen, bottom: Int = 325) -> Kitchen {
  cover(edit kitchen, :flour, bottom: bottom)
  kitchen
}

// Swings from side to side once a second, and doesn't let go.
pub fn swing_for(edit kitchen: Kitchen, seconds: Int) {
  kitchen.make(:press(:hand, stage.middle))
  for half in 0..2 * seconds {
    kitchen.make(:drag(stage.middle + Vector(if half % 2 == 0 { 60.0 } else { -60.0 }, 0.0)))
    kitchen.advance(0.5)
  }
}

pub fn slapped(take kitchen: Kitchen) -> Kitchen {
  kitchen.make(:lift)
  swing_for(edit kitchen, 1)
  kitchen.make(:drag(stage.middle))
  kitchen.advance(2.0)
  kitchen.make(:slap)
  kitchen
}

pub fn oven_of(kitchen: Kitchen) -> Oven {
  :oven(found) = kitchen.scene else panic("the bread isn't in the oven")
  found
}
