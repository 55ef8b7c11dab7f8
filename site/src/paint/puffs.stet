// Clouds of flour, steam and smoke.
import browser
import random { Rng }
import ../kitchen/kitchen { Cue }
import ../motion/vector { Vector }
import ./pen { Pen, smudge }

table Cloud | rgb: Str      | opacity: F64 | radius: F64 | seconds: F64 | lift: F64 {
  flour     | "255 248 235" | 0.5          | 13.0        | 0.6          | 0.0
  steam     | "255 244 230" | 0.45         | 30.0        | 1.3          | 50.0
  wisp      | "255 250 245" | 0.1          | 30.0        | 2.6          | 26.0
  smoke     | "40 36 36"    | 0.6          | 46.0        | 2.6          | 40.0
}

// `age` goes from 0 to 1.
data Puff { cloud: Cloud, start: Vector, throw: Vector, age: F64 = 0.0 }

pub type Puffs { all: List<Puff> = [], rng: Rng }

pub fn Puffs.new() -> Puffs { Puffs { rng: random.new(1) } }

pub fn Puffs.answer(edit self, cue: Cue, outline: [Vector]) {
  match cue {
    :touch(:hand, place) => @squeeze_out(:flour, outline, edge => edge.distance_to(place) < 80.0)
    :touch(:flour, place) => for _ in 0..5 {
      @add(:flour, place, Vector.at_angle(7.0 * @rng.float()))
    }
    :touch(_, _) | :press_on => return
    :slap => @squeeze_out(:steam, outline, _ => true)
    :fall => @squeeze_out(:smoke, outline, _ => true)
  }
}

// Sends puffs out from under the bread's edge.
fn Puffs.squeeze_out(edit self, cloud: Cloud, outline: [Vector], is_near: fn(Vector) -> Bool) {
  for i in 1..outline.size by 4 {
    outward = (outline[i - 1] - outline[i]).perpendicular().direction()
    if is_near(outline[i]) { @add(cloud, outline[i], outward) }
  }
}

// Hot bread gives off about five wisps a second.
pub fn Puffs.steam(edit self, outline: [Vector], seconds: F64) {
  if not @rng.chance(5.0 * seconds) { return }
  (one, other) = (outline[@rng.below(outline.size)], outline[@rng.below(outline.size)])
  @add(:wisp, one.toward(other, 0.5), Vector(@rng.float() - 0.5, 0.0))
}

fn Puffs.add(edit self, cloud: Cloud, start: Vector, heading: Vector) {
  @all.push(Puff { cloud, start, throw: heading * (12.0 + 30.0 * @rng.float()) })
}

pub fn Puffs.drift(edit self, seconds: F64) {
  for edit puff in @all { puff.age += seconds / puff.cloud.seconds }
  @all.retain(puff => puff.age < 1.0)
}

pub fn Puffs.draw(self, pen: Pen) {
  for puff in @all {
    (cloud, spread) = (puff.cloud, puff.age.sqrt())
    place = puff.start + puff.throw * spread - Vector(0.0, cloud.lift * cloud.seconds * puff.age)
    opacity = cloud.opacity * min(10.0 * puff.age, 1.0 - puff.age)
    smudge(pen, place, cloud.radius * (0.3 + spread), cloud.rgb, opacity)
  }
}

test "a slap throws steam outward, and it clears" {
  var puffs = Puffs()
  puffs.answer(:slap, List.filled_by(60, i => Vector.at_angle(F64(i) / 10.0) * 50.0))
  expect puffs.all.size == 15 and puffs.all.all(puff => puff.throw.dot(puff.start) > 0.0)
  puffs.drift(2.0)
  expect puffs.all.is_empty()
}
