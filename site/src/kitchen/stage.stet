// Every scene is the same size, and is measured in millimeters.
import ../motion/vector { Vector }

pub const width = 480.0
pub const height = 400.0
pub const middle = Vector(width / 2.0, height / 2.0)
pub const coals_top = 372.0

// A bread lands this far from the oven's sides, top and coals, which leaves it room to sag.
pub const wall_margin = 16.0

// The nearest place that's at least `margin` inside the stage.
pub fn inside(place: Vector, margin: F64) -> Vector {
  Vector(place.x.clamp(margin, width - margin), place.y.clamp(margin, height - margin))
}
