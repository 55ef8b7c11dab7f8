// Draws the bread itself, with its shadow.
import browser
import ../crust/picture { Picture }
import ./pen { Pen, lay, trace_line }

// Pixels can't be clipped as they're put on a canvas, so they go by way of a spare one.
pub fn draw(pen: Pen, spare: Pen, picture: Picture) {
  image = picture.image
  spare.put_image_data(
    ImageData(image.pixels, image.width, sh: image.height),
    image.left,
    image.top,
  )

  trace_line(pen, picture.outline)
  cast_shadow(pen)
  pen.save()
  pen.clip()
  lay(pen, spare)
  pen.restore()
}

fn cast_shadow(pen: Pen) {
  pen.save()
  pen.shadow_color = "rgb(18 6 0 / 0.7)"
  pen.shadow_blur = 18
  pen.shadow_offset_x = 5
  pen.shadow_offset_y = 8
  pen.fill_style = "#8a6a44"
  pen.fill()
  pen.restore()
}
