// One hand pulls the dough, while the other holds down whichever side is farthest behind it.
import ../motion/sheet { Pin, Sheet, tick_seconds }
import ../motion/vector { Vector, ramp }

const grasp_radius = 30.0
const top_speed = 900.0

// The hand gets no further than this ahead of where the dough has yielded to.
const longest_lead = 75.0

pub type Pull {
  // The pins that move with the hand, whose places are measured from it.
  grasp: List<Pin>,
  pub readonly hand: Vector,
  pub goal: Vector,
  // Where the hand and each point would spring back to.
  origin: Vector,
  homes: List<Vector>,
}

pub fn Pull.new(dough: Sheet, place: Vector) -> Pull {
  Pull {
    grasp: grasp_at(dough, place, grasp_radius),
    hand: place,
    goal: place,
    origin: place,
    homes: dough.points,
  }
}

// Returns a pin for each point within `radius`, with its place measured from the hand.
pub fn grasp_at(dough: Sheet, hand: Vector, radius: F64) -> List<Pin> {
  var pins = List<Pin>()
  for point, place in dough.points {
    closeness = ramp(place.distance_to(hand), radius, 0.0)
    if closeness > 0.0 {
      pins.push(Pin { point, place: place - hand, strength: 0.5 * closeness.powi(3) })
    }
  }

  pins
}

pub fn held_at(grasp: [Pin], hand: Vector) -> List<Pin> {
  grasp.map(pin => Pin { ..pin, place: pin.place + hand })
}

// `yielded` is the part of its stretch that the dough keeps in this tick.
pub fn Pull.tick(edit self, dough: Sheet, yielded: F64) {
  @origin = @origin.toward(@hand, yielded)
  for i, point in dough.points { @homes[i] = @homes[i].toward(point, yielded) }
  reachable = @origin + (@goal - @origin).limited_to(longest_lead)
  @hand += (reachable - @hand).limited_to(top_speed * tick_seconds)
}

pub fn Pull.pins(self) -> List<Pin> {
  var pins = held_at(@grasp, @hand)
  backward = (@origin - @hand).direction()
  depths = @homes.map(home => (home - @origin).dot(backward))
  deepest = max(depths.max() else 0.0, 1.5 * grasp_radius)
  for point, depth in depths {
    weight = ramp(depth, 0.6 * deepest, deepest)
    if weight > 0.0 {
      pins.push(Pin { point, place: @homes[point], strength: 0.03 * weight })
    }
  }

  pins
}
