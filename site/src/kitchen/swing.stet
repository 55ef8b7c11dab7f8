// The second scene, in which the dough hangs from a pinch and its own weight draws it out.
import ../motion/sheet { Forces, Pin, tick_seconds }
import ../motion/vector { Vector, ramp }
import ../rules/slap { Force }
import ./kitchen { Move }
import ./naan { Naan }
import ./pull { grasp_at }
import ./stage

const gravity = 2700.0
const pinch_radius = 36.0
const resting_place = Vector(stage.middle.x, 50.0)

// How far the hand may stray to either side of its resting place.
const sideways_reach = 110.0

// Relaxed dough keeps this much of its stretch in each second of hard swinging.
const yield_rate = 2.2

// In millimeters a second. The arrow keys are nearly twice as fast.
const brisk_speed = 90.0

// A swing isn't over just because the hand slows down for this long to turn around.
const turning_ticks = 15

// Swinging builds the most effort in three seconds, and it fades in four, counting the turn.
const most_effort = 1800
const effort_gained = 10
const effort_lost = 8

pub type Swing {
  grasp: List<Pin>,
  pub readonly hand: Vector,
  goal: Vector = resting_place,
  // How far the dough hangs below the hand. It follows slowly, or the hand would feed each bounce.
  drop: F64,
  // Where the drag began, if there is one. The hand copies its movement from there.
  drag_start: Vector? = none,
  effort: Int where 0 <= it <= most_effort = 0,
  swinging_ticks_left: Size = 0,
}

pub fn Swing.new(naan: Naan) -> Swing {
  overhead = naan.sheet.middle() - Vector(0.0, stage.height)
  hand = naan.sheet.points[naan.sheet.nearest_point(overhead)]
  Swing {
    grasp: grasp_at(naan.sheet, hand, pinch_radius),
    hand,
    drop: naan.sheet.bounds().bottom - hand.y,
  }
}

pub fn Swing.force(self) -> Force { 100 * @effort / most_effort }

// Letting go counts only if the press was made here, and not back on the bench.
pub fn Swing.is_let_go_by(self, move: Move) -> Bool { move is :release and @drag_start is not none }

pub fn Swing.make(edit self, move: Move) {
  match move {
    :press(_, place) => @drag_start = place
    :drag(place) => if @drag_start is some(start) { @goal = within_reach(place - start) }
    :cancel => {
      @drag_start = none
      @goal = resting_place
    }
    else => return
  }
}

fn within_reach(offset: Vector) -> Vector {
  x = offset.x.clamp(-sideways_reach, sideways_reach)
  resting_place + Vector(x, max(offset.y, stage.wall_margin - resting_place.y))
}

// The hand goes down until the dough is just above the coals, and can always rest.
fn Swing.lowest(self) -> F64 {
  max(stage.coals_top - stage.wall_margin - @drop, resting_place.y)
}

pub fn Swing.tick(edit self, edit naan: Naan) {
  step = ((Vector(@goal.x, min(@goal.y, @lowest())) - @hand) * 0.14).limited_to(9.0)
  @hand += step
  naan.tick(Forces { pins: pull.held_at(@grasp, @hand), gravity, drag: 2.6 })
  @drop += (naan.sheet.bounds().bottom - @hand.y - @drop) * 0.018

  vigor = ramp(step.x.abs() / tick_seconds, 20.0, 300.0)
  naan.sheet.give(yield_rate * vigor * naan.slackness() * naan.room_to_grow() * tick_seconds)
  if vigor > 0.0 { naan.dough.work(1) } else { naan.dough.rest(1) }
  @wind_up(step)
}

// A drag up or down builds no force even if it wanders a little, and nor does a hand that's only
// going to its resting place.
fn Swing.wind_up(edit self, step: Vector) {
  is_brisk = step.x.abs() > max(brisk_speed * tick_seconds, step.y.abs() / 2.0)
  if is_brisk and @drag_start is not none { @swinging_ticks_left = turning_ticks }
  if @swinging_ticks_left > 0 {
    @swinging_ticks_left -= 1
    @effort = min(@effort + effort_gained, most_effort)
  } else {
    @effort = max(@effort - effort_lost, 0)
  }
}
