// The geometry of one patch, and how it's drawn back toward the shape that it remembers.
import ./vector { Vector }

pub data Triangle { a: Vector, b: Vector, c: Vector }

pub fn Triangle.middle(self) -> Vector { (@a + @b + @c) / 3.0 }

// This is negative if the triangle has been turned inside out.
pub fn Triangle.area(self) -> F64 { (@b - @a).cross(@c - @a) / 2.0 }

// Whether a place is in the triangle, either way up. Rounding can't leave a gap between neighbors.
pub fn Triangle.covers(self, place: Vector) -> Bool {
  parts = [
    Triangle { ..self, a: place },
    Triangle { ..self, b: place },
    Triangle { ..self, c: place },
  ]
  parts.all(part => part.area() / @area() > -1e-9)
}

pub fn Triangle.centered(self) -> Triangle {
  middle = @middle()
  Triangle { a: @a - middle, b: @b - middle, c: @c - middle }
}

pub fn Triangle.scaled(self, scale: F64) -> Triangle {
  Triangle { a: @a * scale, b: @b * scale, c: @c * scale }
}

pub fn Triangle.toward(self, other: Triangle, part: F64) -> Triangle {
  Triangle { a: @a.toward(other.a, part), b: @b.toward(other.b, part), c: @c.toward(other.c, part) }
}

// Turns and moves a centered triangle so that it lies as closely as it can over another.
pub fn Triangle.laid_over(self, other: Triangle) -> Triangle {
  along = @a.dot(other.a) + @b.dot(other.b) + @c.dot(other.c)
  across = @a.cross(other.a) + @b.cross(other.b) + @c.cross(other.c)
  turn = Vector(along, across).direction()
  middle = other.middle()
  Triangle { a: middle + @a.turned(turn), b: middle + @b.turned(turn), c: middle + @c.turned(turn) }
}

// Moves the corners as little as it can to add about this much area.
pub fn Triangle.grown_by(self, area: F64) -> Triangle {
  out_a = (@c - @b).perpendicular()
  out_b = (@a - @c).perpendicular()
  out_c = (@b - @a).perpendicular()
  step = 2.0 * area / (out_a.dot(out_a) + out_b.dot(out_b) + out_c.dot(out_c) + area.abs() + 1e-9)
  Triangle { a: @a + out_a * step, b: @b + out_b * step, c: @c + out_c * step }
}

const sample = Triangle { a: Vector(0.0, 0.0), b: Vector(4.0, 0.0), c: Vector(0.0, 3.0) }
const sample_flipped = Triangle { ..sample, b: sample.c, c: sample.b }
const sample_turned = Triangle { a: Vector(9.0, 0.0), b: Vector(9.0, 4.0), c: Vector(6.0, 0.0) }

expect sample.area() == 6.0 and sample.grown_by(0.1).area().is_near(6.1, 0.001)
expect sample.covers(Vector(2.0, 1.5)) and not sample.covers(Vector(2.0, 1.6))
expect sample_flipped.covers(Vector(1.0, 1.0)) and not sample_flipped.covers(Vector(-0.1, 1.0))
expect sample.centered().laid_over(sample_turned).b.distance_to(sample_turned.b) < 1e-9
