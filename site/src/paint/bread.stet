// Draws the bread itself, with its shadow.
import browser
import math { tau }
import ../crust/picture { Mark, Picture }
import ../crust/raster { pixels_per_mm }
import ../kitchen/stage
import ../motion/vector { Vector }
import ./pen { Pen, lay, stroke, trace_line }

const coriander = jagged([4.2, 2.0, 2.9, 1.3, 1.8, 3.4, 1.2, 2.6, 2.8, 1.9])
const garlic = jagged([2.0, 1.5, 1.7, 1.9, 1.3])
const nigella = jagged([1.3, 0.6, 0.7, 1.0, 0.7, 0.6])

const garnishes = [
  (coriander, "#3f7a26"),
  (garlic, "#fff0bd"),
  (coriander, "#62992f"),
  (nigella, "#1c1410"),
]

// A shape whose corners are these distances from its middle.
fn jagged(radii: [F64]) -> List<Vector> {
  List.filled_by(radii.size, i => Vector.at_angle(tau * F64(i) / F64(radii.size)) * radii[i])
}

// Pixels can't be clipped as they're put on a canvas, so they go by way of a spare one.
pub fn draw(pen: Pen, spare: Pen, picture: Picture) {
  image = picture.image
  spare.put_image_data(
    ImageData(image.pixels, image.width, sh: image.height),
    image.left,
    image.top,
  )

  if not picture.shadow.is_empty() { cast_loose_shadow(pen, picture.shadow) }
  trace_line(pen, picture.outline)
  cast_shadow(pen)
  pen.save()
  pen.clip()
  lay(pen, spare)
  for mark in picture.prints { draw_whorl(pen, mark) }
  for i, mark in picture.garnish { draw_garnish(pen, mark, i) }
  pen.restore()
}

fn draw_garnish(pen: Pen, mark: Mark, number: Int) {
  (shape, color) = garnishes[number % garnishes.size]
  turn = Vector.at_angle(mark.angle) * (0.7 + 0.12 * F64(number % 7))
  corners = shape.map(corner => mark.place + corner.turned(turn))
  for (offset, fill) in [(Vector(0.4, 0.6), "rgb(70 36 0 / 0.45)"), (Vector {}, color)] {
    trace_line(pen, corners.map(corner => corner + offset))
    pen.fill_style = fill
    pen.fill()
  }
}

// The ridges of a fingerprint, in a color that shows on both raw dough and char.
fn draw_whorl(pen: Pen, mark: Mark) {
  for ridge in 0..5 {
    (radius, gap) = (0.8 + 1.35 * F64(ridge), 2.3 * F64(ridge))
    pen.begin_path()
    pen.ellipse(mark.place.x, mark.place.y, radius * 1.3, radius, mark.angle, gap, gap + 5.5)
    stroke(pen, 0.55, "rgb(196 146 88 / {0.55 - 0.07 * F64(ridge)})")
  }
}

// The shape itself is drawn above the stage, so that only its blurred shadow shows.
fn cast_loose_shadow(pen: Pen, outline: [Vector]) {
  pen.save()
  pen.translate(0, -4.0 * stage.height)
  trace_line(pen, outline)
  pen.shadow_offset_y = 4.0 * stage.height * pixels_per_mm
  pen.shadow_color = "rgb(6 2 0 / 0.8)"
  pen.shadow_blur = 16
  pen.fill_style = "black"
  pen.fill()
  pen.restore()
}

fn cast_shadow(pen: Pen) {
  pen.save()
  pen.shadow_color = "rgb(18 6 0 / 0.7)"
  pen.shadow_blur = 18
  pen.shadow_offset_x = 5
  pen.shadow_offset_y = 8
  pen.fill_style = "#8a6a44"
  pen.fill()
  pen.restore()
}
