// The table that the bread is served at: a plate of hammered brass, on a block-printed cloth.
import browser
import math { tau }
import random
import ../kitchen/stage
import ../motion/vector { Vector }
import ./pen { Pen, darken_corners, dot, new_layer, smudge, stroke, trace_circle }

const plate_radius = 184.0
const well_radius = 166.0

pub fn backdrop() -> Pen {
  layer = new_layer()
  paint_cloth(layer)
  paint_plate(layer)
  hammer(layer)
  darken_corners(layer, 0.6)
  layer
}

fn paint_cloth(layer: Pen) {
  layer.fill_style = "#1b3557"
  layer.fill_rect(0, 0, stage.width, stage.height)
  for row in 0..15 {
    for column in 0..11 {
      paint_flower(layer, Vector(F64(column) * 52.0 + F64(row % 2) * 26.0 + 6.0, F64(row) * 30.0))
    }
  }
}

fn paint_flower(layer: Pen, middle: Vector) {
  layer.fill_style = "rgb(214 224 230 / 0.45)"
  for petal in 0..8 {
    angle = tau * F64(petal) / 8.0
    place = middle + Vector.at_angle(angle) * 7.0
    layer.begin_path()
    layer.ellipse(place.x, place.y, 3.8, 1.6, angle, 0, tau)
    layer.fill()
  }

  dot(layer, middle, 2.0, "#c8583c")
}

fn paint_plate(layer: Pen) {
  layer.save()
  layer.shadow_color = "rgb(0 0 0 / 0.7)"
  layer.shadow_blur = 36
  layer.shadow_offset_y = 12
  paint_disc(layer, plate_radius, ["#f3d88a", "#a8782c", "#dcb45e", "#6e4a18"])
  layer.restore()
  paint_disc(layer, well_radius, ["#3c2710", "#7a5420", "#583a15", "#96692a"])
  stroke(layer, 1.5, "rgb(50 28 6 / 0.6)")
  for bead in 0..120 {
    place = stage.middle + Vector.at_angle(tau * F64(bead) / 120.0) * (well_radius + 9.0)
    dot(layer, place, 2.0, "rgb(70 42 8 / 0.55)")
    dot(layer, place - Vector(0.5, 0.6), 1.1, "rgb(255 240 190 / 0.7)")
  }
}

fn paint_disc(layer: Pen, radius: F64, colors: [Str]) {
  sheen = layer.create_linear_gradient(110, 60, 370, 340)
  for i, color in colors { sheen.add_color_stop(F64(i) / F64(colors.size - 1), color) }
  layer.fill_style = sheen
  trace_circle(layer, stage.middle, radius)
  layer.fill()
}

// The dents follow a sunflower's spiral, which spaces them evenly.
fn hammer(layer: Pen) {
  var rng = random.new(2)
  for dent in 0..620 {
    place = stage.middle + Vector.at_angle(F64(dent) * 2.39996) * (6.4 * F64(dent).sqrt())
    smudge(layer, place - Vector(1.5, 2.0), 5.5, "30 14 0", 0.18)
    smudge(layer, place + Vector(1.5, 2.0), 5.0, "255 220 140", 0.05 + 0.12 * rng.float())
  }
}
