// The dough as a springy sheet. Each patch remembers a shape and springs back to it, but while it's
// held out of that shape, it slowly forgets. So a quick pull recoils and a slow one stays.
import ./mesh
import ./triangle { Triangle }
import ./vector { Vector, ramp }

pub const ticks_per_second = 60
pub const tick_seconds = 1.0 / F64(ticks_per_second)

const steps_per_tick = 6
const step_seconds = tick_seconds / F64(steps_per_tick)

// This makes a patch narrow as it's drawn out, and keeps it from being turned inside out.
const area_stiffness = 0.6

// In square millimeters. A patch doesn't learn a shape that's crushed or overstretched.
const least_learned_area = 1.0
const most_learned_area = 70.0

// In millimeters. No force draws the sheet out further than this.
pub const longest = 314.0

// A sheet that's too long is brought back to a little less, so that rounding can't leave it over.
const taut_length = longest - 0.1

// Draws a point toward a place. A strength of 1 holds it there.
pub data Pin { point: Int, place: Vector, strength: F64 }

// `drag` is the rate at which the sheet loses its speed, per second. No point passes the `fence`.
pub data Forces { pins: List<Pin> = [], gravity: F64 = 0.0, drag: F64, fence: Bounds? = none }

pub type Sheet {
  pub readonly points: List<Vector>,
  last_points: List<Vector>,
  shapes: List<Triangle>,
}

pub fn Sheet.new(middle: Vector, radius: F64) -> Sheet {
  points = mesh.disc.map(point => middle + point * radius)
  shapes = mesh.patches.map(corners => triangle_at(points, corners).centered())
  Sheet { points, last_points: points, shapes }
}

pub fn triangle_at(points: [Vector], corners: mesh.Corners) -> Triangle {
  Triangle { a: points[corners.a], b: points[corners.b], c: points[corners.c] }
}

pub fn Sheet.patch(self, index: Int) -> Triangle { triangle_at(@points, mesh.patches[index]) }

pub fn Sheet.middle(self) -> Vector {
  var sum = Vector {}
  for point in @points { sum += point }
  sum / F64(@points.size)
}

pub data Bounds { left: F64, top: F64, right: F64, bottom: F64 }

pub fn Bounds.width(self) -> F64 { @right - @left }
pub fn Bounds.height(self) -> F64 { @bottom - @top }
pub fn Bounds.middle(self) -> Vector { Vector(@left + @right, @top + @bottom) / 2.0 }

fn Bounds.nearest_to(self, place: Vector) -> Vector {
  Vector(place.x.clamp(@left, @right), place.y.clamp(@top, @bottom))
}

pub fn bounds_of(points: [Vector]) -> Bounds {
  var left = points[0].x, right = points[0].x, top = points[0].y, bottom = points[0].y
  for point in points {
    left = min(left, point.x)
    right = max(right, point.x)
    top = min(top, point.y)
    bottom = max(bottom, point.y)
  }

  Bounds { left, top, right, bottom }
}

pub fn Sheet.bounds(self) -> Bounds { bounds_of(@points) }

pub fn Sheet.length(self) -> F64 { longest_span(@points).length() }

// The line between the two points of the rim that are farthest apart, to within a few patches.
fn longest_span(points: [Vector]) -> Vector {
  var found = Vector {}
  for one in mesh.rim_start..points.size by 3 {
    for other in one..points.size by 3 {
      span = points[other] - points[one]
      if span.dot(span) > found.dot(found) { found = span }
    }
  }

  found
}

pub fn Sheet.nearest_point(self, place: Vector) -> Int {
  var nearest = 0
  for i, point in @points {
    if point.distance_to(place) < @points[nearest].distance_to(place) { nearest = i }
  }

  nearest
}

// The patch whose middle is nearest.
pub fn Sheet.nearest_patch(self, place: Vector) -> Int {
  distances = List.filled_by(mesh.patches.size, i => @patch(i).middle().distance_to(place))
  var nearest = 0
  for i, distance in distances {
    if distance < distances[nearest] { nearest = i }
  }

  nearest
}

// This is 0 anywhere on the sheet, however far apart its points have been drawn.
pub fn Sheet.distance_to(self, place: Vector) -> F64 {
  if mesh.patches.any(corners => triangle_at(@points, corners).covers(place)) { return 0.0 }
  @points[@nearest_point(place)].distance_to(place)
}

// Returns each patch within `radius`, and how firmly something of that size would press it.
pub fn Sheet.patches_under(self, place: Vector, radius: F64) -> List<(Int, F64)> {
  var found = List<(Int, F64)>()
  for i in 0..mesh.patches.size {
    distance = @patch(i).middle().distance_to(place)
    if distance < radius { found.push((i, ramp(distance, radius, radius * 0.4))) }
  }

  found
}

// Carries the whole sheet, without stretching it or changing its speed.
pub fn Sheet.move_by(edit self, offset: Vector) {
  for edit point in @points { point += offset }
  for edit point in @last_points { point += offset }
}

pub fn Sheet.resting_area(self, index: Int) -> F64 { @shapes[index].area() }

// Makes a patch want to be larger, as a press does. Its neighbors then have to make room.
pub fn Sheet.spread(edit self, index: Int, scale: F64) {
  @learn(index, @shapes[index].scaled(scale))
}

// Multiplies the area at a place by `growth`, and pushes the dough around it aside without thinning
// it. A spot this small would only buckle if it were left to its springs, as in `spread`.
pub fn Sheet.dent(edit self, place: Vector, radius: F64, growth: F64) {
  shifts = @points.map(point => dent_shift(point - place, radius, growth))
  for i, corners in mesh.patches {
    shape = @shapes[i].laid_over(@patch(i))
    shift = triangle_at(shifts, corners)
    @learn(i, Triangle { a: shape.a + shift.a, b: shape.b + shift.b, c: shape.c + shift.c })
  }

  for i, shift in shifts {
    @points[i] += shift
    @last_points[i] += shift
  }
}

// Each circle around a dent widens by the area that's added inside it, which follows a bell curve.
fn dent_shift(offset: Vector, radius: F64, growth: F64) -> Vector {
  squared = offset.dot(offset)
  added = (growth - 1.0) * radius * radius * (1.0 - (-squared / (radius * radius)).exp())
  offset.direction() * (squared + added).sqrt() - offset
}

// Moves each remembered shape some of the way to the shape that its patch has now.
pub fn Sheet.give(edit self, part: F64) {
  for i, corners in mesh.patches {
    now = triangle_at(@points, corners)
    @learn(i, @shapes[i].laid_over(now).toward(now, part))
  }
}

fn Sheet.learn(edit self, index: Int, shape: Triangle) {
  if least_learned_area <= shape.area() <= most_learned_area { @shapes[index] = shape.centered() }
}

pub fn Sheet.tick(edit self, forces: Forces) {
  claim not (@length() > longest)

  for _ in 0..steps_per_tick {
    @coast(forces)
    @spring()
    for pin in forces.pins {
      @points[pin.point] = @points[pin.point].toward(pin.place, pin.strength)
    }

    if forces.fence is some(fence) {
      for edit point in @points { point = fence.nearest_to(point) }
    }

    while @length() > longest { @shorten_toward(@held_place(forces.pins)) }
  }
}

// Draws the sheet in evenly along its length, so that no patch is crushed. It would shake if this
// changed its speed, or tugged at whatever holds it.
fn Sheet.shorten_toward(edit self, place: Vector) {
  span = longest_span(@points)
  along = span.direction()
  excess = 1.0 - taut_length / span.length()
  for i in 0..@points.size {
    shift = along * ((place - @points[i]).dot(along) * excess)
    @points[i] += shift
    @last_points[i] += shift
  }
}

// The middle of the pinned points, by their pins' strength, or of the sheet if nothing holds it.
fn Sheet.held_place(self, pins: [Pin]) -> Vector {
  var sum = Vector {}, strength = 0.0
  for pin in pins {
    sum += @points[pin.point] * pin.strength
    strength += pin.strength
  }

  if strength > 0.0 { sum / strength } else { @middle() }
}

// This is Verlet's method, in which a point's speed is how far it came in the last step.
fn Sheet.coast(edit self, forces: Forces) {
  kept_speed = 1.0 - forces.drag * step_seconds
  fall = Vector(0.0, forces.gravity * step_seconds * step_seconds)
  for i in 0..@points.size {
    point = @points[i]
    @points[i] = point + (point - @last_points[i]) * kept_speed + fall
    @last_points[i] = point
  }
}

fn Sheet.spring(edit self) {
  for i, corners in mesh.patches {
    now = triangle_at(@points, corners)
    sprung = now.toward(@shapes[i].laid_over(now), 0.6)
    next = sprung.grown_by((@shapes[i].area() - sprung.area()) * area_stiffness)
    @points[corners.a] = next.a
    @points[corners.b] = next.b
    @points[corners.c] = next.c
  }
}
