// How the patches are joined. They're triangles, in rings around the middle of a disc.
import math { tau }
import ./vector { Vector }

pub const rings = 20

// A patch's corners, as positions in a list of points, in clockwise order.
pub data Corners { a: u16, b: u16, c: u16 }

// Given a number for each point, gives the mean at these three.
pub fn Corners.mean_of(self, values: [F64]) -> F64 { (values[@a] + values[@b] + values[@c]) / 3.0 }

// The points of a disc whose radius is 1, from its middle outward.
pub const disc: List<Vector> = lay_points()
pub const patches: List<Corners> = join_points()

// The points from this one on make up the rim.
pub const rim_start = point_on(rings, 0)

pub fn point_on(ring: Int, step: Int) -> Int {
  if ring == 0 { 0 } else { 1 + 3 * ring * (ring - 1) + step % (6 * ring) }
}

fn lay_points() -> List<Vector> {
  var points: List<Vector> = [Vector {}]
  for ring in 1..=rings {
    for step in 0..6 * ring {
      points.push(Vector.at_angle(tau * F64(step) / F64(6 * ring)) * (F64(ring) / F64(rings)))
    }
  }

  points
}

fn join_points() -> List<Corners> {
  var joined = List<Corners>()
  for ring in 1..=rings {
    for step in 0..6 * ring {
      // The ring inside has one point fewer in each sixth of the way round.
      inner_step = step - step / ring
      inner = u16(point_on(ring - 1, inner_step))
      next = u16(point_on(ring, step + 1))
      joined.push(Corners { a: u16(point_on(ring, step)), b: next, c: inner })
      if (step + 1) % ring != 0 {
        joined.push(Corners { a: inner, b: next, c: u16(point_on(ring - 1, inner_step + 1)) })
      }
    }
  }

  joined
}

// Given a number for each patch, gives each point the mean of the patches around it.
pub fn at_points(of_patch: fn(Int) -> F64) -> List<F64> {
  var sums = List.filled(disc.size, 0.0), counts = List.filled(disc.size, 0.0)
  for i, corners in patches {
    value = of_patch(i)
    for point in [corners.a, corners.b, corners.c] {
      sums[point] += value
      counts[point] += 1.0
    }
  }

  List.filled_by(disc.size, point => sums[point] / counts[point])
}

expect disc.size == 1261 and patches.size == 2400 and disc.size - rim_start == 120
expect at_points(i => F64(i))[0] == 2.5
