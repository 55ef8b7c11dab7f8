// The tea towel that covers the dough while it rests.
import browser
import ../kitchen/stage
import ./pen { Pen }

const half_side = 165.0

// `cover` goes from 0, when the cloth is below the stage, to 1, when it's over the dough.
pub fn draw(pen: Pen, cover: F64) {
  pen.save()
  pen.translate(stage.middle.x, stage.middle.y + (1.0 - cover) * 440.0)
  pen.rotate(0.25 - 0.33 * cover)
  pen.shadow_color = "rgb(0 0 0 / 0.6)"
  pen.shadow_blur = 24
  pen.fill_style = "#efe6d6"
  fill_square(pen)
  pen.shadow_blur = 0
  draw_checks(pen)
  draw_mound(pen)
  pen.restore()
}

fn fill_square(pen: Pen) {
  pen.fill_rect(-half_side, -half_side, 2.0 * half_side, 2.0 * half_side)
}

fn draw_checks(pen: Pen) {
  pen.fill_style = "rgb(184 48 36 / 0.45)"
  for stripe in 0..11 {
    edge = F64(stripe) * 30.0 + 8.0 - half_side
    pen.fill_rect(edge, -half_side, 14, 2.0 * half_side)
    pen.fill_rect(-half_side, edge, 2.0 * half_side, 14)
  }
}

fn draw_mound(pen: Pen) {
  mound = pen.create_radial_gradient(-30, -35, 0, 5, 8, 150)
  mound.add_color_stop(0, "rgb(255 255 255 / 0.3)")
  mound.add_color_stop(0.5, "rgb(60 30 10 / 0.05)")
  mound.add_color_stop(0.72, "rgb(60 30 10 / 0.36)")
  mound.add_color_stop(1, "rgb(60 30 10 / 0.2)")
  pen.fill_style = mound
  fill_square(pen)
}
