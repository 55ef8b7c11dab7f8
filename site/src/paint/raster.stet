// Fills triangles a pixel at a time, since a 2D canvas can't blend between three corners.
import ../motion/triangle { Triangle }
import ../motion/vector { Vector }
import ./shading { Look }
import ./surface { Sample }

pub const pixels_per_mm = 2.0
pub const width = 960
pub const height = 800

// `shape` is in pixels, and a, b and c are the samples at its corners.
pub fn fill(edit pixels: [u8], shape: Triangle, a: Sample, b: Sample, c: Sample, look: Look) {
  twice_area = 2.0 * shape.area()
  if twice_area.abs() < 0.01 { return }
  (to_b, to_c) = (shape.b - shape.a, shape.c - shape.a)
  per_column = blend(a, b, to_c.y / twice_area, c, -to_b.y / twice_area)
  per_row = blend(a, b, -to_c.x / twice_area, c, to_b.x / twice_area)

  top = min(shape.a.y, min(shape.b.y, shape.c.y)).ceil().to_int_clamped(0, height)
  bottom = max(shape.a.y, max(shape.b.y, shape.c.y)).ceil().to_int_clamped(0, height)
  var sample = copy a, sample_x = shape.a.x
  sample.add(per_row, F64(top) - shape.a.y)
  for y in top..bottom {
    (from, to) = span(shape, F64(y))
    left = from.ceil().to_int_clamped(0, width)
    right = to.ceil().to_int_clamped(0, width)
    for x in left..right {
      sample.add(per_column, F64(x) - sample_x)
      sample_x = F64(x)
      look.shade(sample, edit pixels, (y * width + x) * 4)
    }

    sample.add(per_row, 1.0)
  }
}

// Returns (b - a) * of_b + (c - a) * of_c.
fn blend(a: Sample, b: Sample, of_b: F64, c: Sample, of_c: F64) -> Sample {
  var sum = a * (-of_b - of_c)
  sum.add(b, of_b)
  sum.add(c, of_c)
  sum
}

// Where a row enters the triangle, and where it leaves.
fn span(shape: Triangle, y: F64) -> (F64, F64) {
  first = crossing(shape.a, shape.b, y)
  second = crossing(shape.b, shape.c, y)
  third = crossing(shape.c, shape.a, y)
  one = first else second else 0.0
  other = third else second else 0.0
  (min(one, other), max(one, other))
}

// This always works downward, so two triangles agree on their shared edge and leave no gap.
fn crossing(from: Vector, to: Vector, y: F64) -> F64? {
  if from.y <= y < to.y {
    return from.x + (to.x - from.x) * (y - from.y) / (to.y - from.y)
  }

  if to.y <= y < from.y { return to.x + (from.x - to.x) * (y - to.y) / (from.y - to.y) }
  none
}

const wedge = Triangle { a: Vector(4.0, 0.0), b: Vector(8.0, 8.0), c: Vector(0.0, 4.0) }

expect span(wedge, 2.0) == (2.0, 5.0) and span(wedge, 6.0) == (4.0, 7.0)
