// Small helpers for drawing on a canvas, in the stage's millimeters.
import browser
import math { tau }
import ../crust/raster
import ../kitchen/stage
import ../motion/vector { Vector }

pub type Pen = CanvasRenderingContext2D

pub fn pen_for(canvas: HTMLCanvasElement) -> Pen {
  canvas.width = raster.width
  canvas.height = raster.height
  pen = canvas.get_context("2d") else panic("this browser has no 2D canvas")
  pen.scale(raster.pixels_per_mm, raster.pixels_per_mm)
  pen.line_cap = :round
  pen.line_join = :round
  pen
}

// When a browser restarts its graphics, it wipes each canvas and resets its pen.
pub fn is_wiped(pen: Pen) -> Bool { pen.get_transform().a != raster.pixels_per_mm }

// It then takes a while to let the pen draw again. A browser that can't be asked never waits.
pub fn can_draw(pen: Pen) -> Bool {
  not (pen.is_context_lost() catch _ { false })
}

// A canvas that isn't on the page, and is the size of the stage.
pub fn new_layer() -> Pen { pen_for(document.create_element("canvas")) }

pub fn lay(pen: Pen, layer: Pen) {
  pen.draw_image(layer.canvas, 0, 0, stage.width, stage.height)
}

pub fn trace_circle(pen: Pen, middle: Vector, radius: F64) {
  pen.begin_path()
  pen.arc(middle.x, middle.y, radius, 0, tau)
}

pub fn trace_line(pen: Pen, points: [Vector]) {
  pen.begin_path()
  for point in points { pen.line_to(point.x, point.y) }
}

pub fn dot(pen: Pen, middle: Vector, radius: F64, color: Str) {
  pen.fill_style = color
  trace_circle(pen, middle, radius)
  pen.fill()
}

pub fn stroke(pen: Pen, width: F64, color: Str) {
  pen.line_width = width
  pen.stroke_style = color
  pen.stroke()
}

// A spot that fades toward its edge. `rgb` is three numbers, such as "255 200 0".
pub fn smudge(pen: Pen, middle: Vector, radius: F64, rgb: Str, opacity: F64) {
  fade = pen.create_radial_gradient(middle.x, middle.y, 0, middle.x, middle.y, radius)
  fade.add_color_stop(0, "rgb({rgb} / {opacity})")
  fade.add_color_stop(1, "rgb({rgb} / 0)")
  pen.fill_style = fade
  pen.fill_rect(middle.x - radius, middle.y - radius, 2.0 * radius, 2.0 * radius)
}

pub fn darken_corners(pen: Pen, opacity: F64) {
  (x, y) = (stage.middle.x, stage.middle.y)
  fade = pen.create_radial_gradient(x - 20.0, y - 20.0, 120, x, y, 340)
  fade.add_color_stop(0, "rgb(14 6 2 / 0)")
  fade.add_color_stop(1, "rgb(14 6 2 / {opacity})")
  pen.fill_style = fade
  pen.fill_rect(0, 0, stage.width, stage.height)
}
