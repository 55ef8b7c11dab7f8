// The inside of the oven: a wall of clay, and the coals at its foot.
import browser
import random { Rng }
import ../kitchen/stage
import ../motion/vector { Vector }
import ./pen { Pen, darken_corners, dot, new_layer, smudge, stroke, trace_line }

pub fn backdrop() -> Pen {
  layer = new_layer()
  clay = layer.create_linear_gradient(0, 0, 0, stage.height)
  for (stop, color) in [(0.0, "#2c140c"), (0.35, "#6e2e16"), (0.75, "#a9451a"), (1.0, "#f08a2c")] {
    clay.add_color_stop(stop, color)
  }

  layer.fill_style = clay
  layer.fill_rect(0, 0, stage.width, stage.height)
  var rng = random.new(11)
  weather(layer, edit rng)
  darken_corners(layer, 0.85)
  layer
}

// Adds the potter's rings, which curve with the wall, and years of soot and pitting.
fn weather(layer: Pen, edit rng: Rng) {
  for _ in 0..170 {
    (y, start) = (rng.float() * 470.0 + 60.0, 3.5 + 1.8 * rng.float())
    layer.begin_path()
    layer.ellipse(stage.middle.x, y, 290, 100, 0, start, start + 0.3 + rng.float())
    shade = if rng.chance(0.6) { "30 8 2" } else { "255 160 90" }
    stroke(layer, 0.4 + 4.0 * rng.float().powi(3), "rgb({shade} / {0.11 * rng.float()})")
  }

  for _ in 0..70 {
    smudge(layer, anywhere(edit rng), 12.0 + 50.0 * rng.float(), "24 8 4", 0.13)
  }

  for _ in 0..6000 {
    shade = if rng.chance(0.6) { "24 6 0" } else { "255 190 130" }
    dot(layer, anywhere(edit rng), 0.3 + rng.float().powi(9), "rgb({shade} / {0.25 * rng.float()})")
  }
}

fn anywhere(edit rng: Rng) -> Vector {
  Vector(rng.float() * stage.width, rng.float() * stage.height)
}

// The coals have a layer of their own, since a bread that falls goes behind them.
pub fn coals() -> Pen {
  layer = new_layer()
  var rng = random.new(3)
  for row in 0..3 {
    for column in 0..22 {
      x = F64(column) * 23.0 + rng.float() * 14.0 - 8.0
      y = 377.0 + F64(row) * 11.0 + rng.float() * 7.0 + ((x - stage.middle.x) / 62.0).powi(2)
      paint_coal(layer, Vector(x, y), edit rng)
    }
  }

  layer
}

fn paint_coal(layer: Pen, middle: Vector, edit rng: Rng) {
  smudge(layer, middle + Vector(0.0, 5.0), 24.0, "255 120 20", 0.75)
  turn = rng.float()
  corners =
    List.filled_by(7, i => Vector.at_angle(turn + F64(i) * 0.9) * (10.0 + 5.0 * rng.float()))
  trace_line(layer, corners.map(corner => middle + Vector(corner.x, corner.y * 0.7)))
  layer.close_path()
  glow = layer.create_linear_gradient(0, middle.y - 9.0, 0, middle.y + 6.0 + 14.0 * rng.float())
  for (stop, color) in [(0.0, "#4a3630"), (0.35, "#24100c"), (0.7, "#a8260a"), (1.0, "#ffa030")] {
    glow.add_color_stop(stop, color)
  }

  stroke(layer, 1.4, "rgb(255 170 60 / 0.6)")
  layer.fill_style = glow
  layer.fill()
}

// The flicker and the sparks depend only on the time, so they need no state.
pub fn draw_fire(pen: Pen, seconds: F64) {
  var rng = random.new(5)
  pen.save()
  pen.global_composite_operation = :lighter
  for i in 0..6 {
    flicker = 0.2 + 0.08 * (seconds * (2.0 + 3.0 * rng.float()) + F64(i)).sin()
    smudge(pen, Vector(40.0 + 80.0 * F64(i), stage.height), 85.0, "255 96 16", flicker)
  }

  for _ in 0..26 {
    age = (seconds * (0.2 + 0.3 * rng.float()) + rng.float()).floor_mod(1.0)
    x = rng.float() * stage.width
    spark = Vector(x + 16.0 * age * (x + age * 8.0).sin(), 385.0 - age * 300.0)
    dot(pen, spark, 0.5 + 0.7 * rng.float(), "rgb(255 170 70 / {1.0 - age})")
  }

  pen.restore()
}
