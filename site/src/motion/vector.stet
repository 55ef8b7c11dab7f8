// A place or a movement on the stage, in millimeters, with y pointing down.
pub data Vector { x: F64 = 0.0, y: F64 = 0.0 }
pub Vector is vector

pub fn Vector.new(x: F64, y: F64) -> Vector { Vector { x, y } }
pub fn Vector.at_angle(radians: F64) -> Vector { Vector(radians.cos(), radians.sin()) }

pub fn Vector.dot(self, other: Vector) -> F64 { @x * other.x + @y * other.y }
pub fn Vector.cross(self, other: Vector) -> F64 { @x * other.y - @y * other.x }
pub fn Vector.length(self) -> F64 { @dot(self).sqrt() }
pub fn Vector.distance_to(self, other: Vector) -> F64 { (other - self).length() }
pub fn Vector.perpendicular(self) -> Vector { Vector(-@y, @x) }
pub fn Vector.toward(self, other: Vector, part: F64) -> Vector { self + (other - self) * part }

// The line has ends, and may have no length.
pub fn Vector.distance_to_line(self, from: Vector, to: Vector) -> F64 {
  along = to - from
  part = (self - from).dot(along) / max(along.dot(along), 1e-9)
  @distance_to(from.toward(to, part.clamp(0.0, 1.0)))
}

// A vector of zero has no direction, and stays zero.
pub fn Vector.direction(self) -> Vector { self / max(@length(), 1e-9) }

pub fn Vector.limited_to(self, length: F64) -> Vector { @direction() * min(@length(), length) }

// Turns by the angle that a direction makes with the x axis.
pub fn Vector.turned(self, turn: Vector) -> Vector {
  Vector(@x * turn.x - @y * turn.y, @x * turn.y + @y * turn.x)
}

// Eases from 0 at `from` to 1 at `to`, which may be in either order.
pub fn ramp(value: F64, from: F64, to: F64) -> F64 {
  part = ((value - from) / (to - from)).clamp(0.0, 1.0)
  part * part * (3.0 - 2.0 * part)
}

expect Vector(3.0, 4.0).turned(Vector(0.0, 1.0)) == Vector(-4.0, 3.0)
expect Vector(0.0, 8.0).limited_to(5.0) == Vector(0.0, 5.0)
expect Vector(5.0, 2.0).distance_to_line(Vector {}, Vector(9.0, 0.0)) == 2.0
expect Vector(-3.0, 4.0).distance_to_line(Vector {}, Vector(each(0.0, 9.0), 0.0)) == 5.0
expect ramp(15.0, 20.0, 10.0) == 0.5 and ramp(5.0, 20.0, 10.0) == 1.0
