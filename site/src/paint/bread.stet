// Draws the bread itself, with its shadow.
import browser
import ../crust/picture { Mark, Picture }
import ./pen { Pen, lay, stroke, trace_line }

// Pixels can't be clipped as they're put on a canvas, so they go by way of a spare one.
pub fn draw(pen: Pen, spare: Pen, picture: Picture) {
  image = picture.image
  spare.put_image_data(
    ImageData(image.pixels, image.width, sh: image.height),
    image.left,
    image.top,
  )

  trace_line(pen, picture.outline)
  cast_shadow(pen)
  pen.save()
  pen.clip()
  lay(pen, spare)
  for mark in picture.prints { draw_whorl(pen, mark) }
  pen.restore()
}

// The ridges of a fingerprint, in a color that shows on both raw dough and char.
fn draw_whorl(pen: Pen, mark: Mark) {
  for ridge in 0..5 {
    (radius, gap) = (0.8 + 1.35 * F64(ridge), 2.3 * F64(ridge))
    pen.begin_path()
    pen.ellipse(mark.place.x, mark.place.y, radius * 1.3, radius, mark.angle, gap, gap + 5.5)
    stroke(pen, 0.55, "rgb(196 146 88 / {0.55 - 0.07 * F64(ridge)})")
  }
}

fn cast_shadow(pen: Pen) {
  pen.save()
  pen.shadow_color = "rgb(18 6 0 / 0.7)"
  pen.shadow_blur = 18
  pen.shadow_offset_x = 5
  pen.shadow_offset_y = 8
  pen.fill_style = "#8a6a44"
  pen.fill()
  pen.restore()
}
