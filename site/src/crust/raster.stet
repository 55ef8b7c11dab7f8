// Fills triangles a pixel at a time, since a 2D canvas can't blend between three corners.
import ../motion/sheet { Bounds }
import ../motion/triangle { Triangle }
import ../motion/vector { Vector }
import ./color { Color }
import ./shading { Look }
import ./surface { Sample }

pub const pixels_per_mm = 2.0
pub const width = 960
pub const height = 800

// A rectangle of the stage's pixels, each of which is a byte of red, green, blue and opacity.
pub data Image { left: Int, top: Int, width: Int, height: Int, pixels: List<u8> }

// A clear image that covers as much of these bounds as is on the stage, and at least one pixel.
pub fn Image.covering(bounds: Bounds) -> Image {
  left = bounds.left.to_int_clamped(0, width - 1)
  top = bounds.top.to_int_clamped(0, height - 1)
  columns = bounds.right.ceil().to_int_clamped(left + 1, width) - left
  rows = bounds.bottom.ceil().to_int_clamped(top + 1, height) - top
  Image { left, top, width: columns, height: rows, pixels: List.filled(4 * columns * rows, u8(0)) }
}

// `shape` is in pixels, and a, b and c are the samples at its corners.
pub fn Image.fill(edit self, shape: Triangle, a: Sample, b: Sample, c: Sample, look: Look) {
  twice_area = 2.0 * shape.area()
  if twice_area.abs() < 0.01 { return }
  (to_b, to_c) = (shape.b - shape.a, shape.c - shape.a)
  per_column = ((b - a) * to_c.y - (c - a) * to_b.y) / twice_area
  per_row = ((c - a) * to_b.x - (b - a) * to_c.x) / twice_area

  top = min(shape.a.y, min(shape.b.y, shape.c.y)).ceil().to_int_clamped(@top, @top + @height)
  bottom = max(shape.a.y, max(shape.b.y, shape.c.y)).ceil().to_int_clamped(@top, @top + @height)
  for y in top..bottom {
    (from, to) = span(shape, F64(y))
    left = from.ceil().to_int_clamped(@left, @left + @width)
    right = to.ceil().to_int_clamped(@left, @left + @width)
    var sample = a + per_row * (F64(y) - shape.a.y) + per_column * (F64(left) - shape.a.x)
    for x in left..right {
      @put(x, y, look.shade(sample).in_shadow(sample.shadow))
      sample += per_column
    }
  }
}

fn Image.put(edit self, x: Int, y: Int, color: Color) {
  at = ((y - @top) * @width + x - @left) * 4
  @pixels[at] = u8(color.r.to_int_clamped(0, 255))
  @pixels[at + 1] = u8(color.g.to_int_clamped(0, 255))
  @pixels[at + 2] = u8(color.b.to_int_clamped(0, 255))
  @pixels[at + 3] = 255
}

// Where a row enters the triangle, and where it leaves.
fn span(shape: Triangle, y: F64) -> (F64, F64) {
  first = crossing(shape.a, shape.b, y)
  second = crossing(shape.b, shape.c, y)
  third = crossing(shape.c, shape.a, y)
  one = first else second else 0.0
  other = third else second else 0.0
  (min(one, other), max(one, other))
}

// This always works downward, so two triangles agree on their shared edge and leave no gap.
fn crossing(from: Vector, to: Vector, y: F64) -> F64? {
  if from.y <= y < to.y {
    return from.x + (to.x - from.x) * (y - from.y) / (to.y - from.y)
  }

  if to.y <= y < from.y { return to.x + (from.x - to.x) * (y - to.y) / (from.y - to.y) }
  none
}

const wedge = Triangle { a: Vector(4.0, 0.0), b: Vector(8.0, 8.0), c: Vector(0.0, 4.0) }

expect span(wedge, 2.0) == (2.0, 5.0) and span(wedge, 6.0) == (4.0, 7.0)
