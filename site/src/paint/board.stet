// The floured wooden bench, which is painted once.
import browser
import random { Rng }
import ../kitchen/stage
import ../motion/vector { Vector }
import ./pen { Pen, darken_corners, dot, new_layer, smudge, stroke, trace_line }

const plank_height = 100.0

pub fn backdrop() -> Pen {
  layer = new_layer()
  var rng = random.new(7)
  for i, color in ["#5d3a22", "#684227", "#603b21", "#6b452a", "#5a3720"] {
    paint_plank(layer, F64(i) * plank_height - 45.0, color, edit rng)
  }

  scatter_flour(layer, edit rng)
  darken_corners(layer, 0.7)
  layer
}

fn paint_plank(layer: Pen, top: F64, color: Str, edit rng: Rng) {
  layer.fill_style = color
  layer.fill_rect(0, top, stage.width, plank_height)
  for _ in 0..150 {
    y = top + 4.0 + rng.float() * plank_height
    trace_line(layer, List.filled_by(49, i => grain_point(F64(i) * 10.0, y)))
    shade = if rng.chance(0.6) { "35 17 6" } else { "160 112 66" }
    stroke(layer, 0.2 + rng.float(), "rgb({shade} / {0.22 * rng.float()})")
  }

  trace_line(layer, [Vector(0.0, top), Vector(stage.width, top)])
  stroke(layer, 1.2, "rgb(22 10 4 / 0.8)")
}

fn grain_point(x: F64, y: F64) -> Vector {
  Vector(x, y + 3.0 * (x / 70.0 + y / 23.0).sin() + (x / 27.0 - y / 9.0).sin())
}

fn scatter_flour(layer: Pen, edit rng: Rng) {
  for _ in 0..70 {
    heap = stage.middle + Vector(rng.normal() * 72.0, rng.normal() * 56.0)
    radius = 14.0 + 40.0 * rng.float()
    smudge(layer, heap, radius, "250 240 222", 0.12)
    for _ in 0..110 {
      speck = heap + Vector(rng.normal(), rng.normal()) * (radius * 0.45)
      dot(layer, speck, 0.2 + 0.6 * rng.float().powi(6), "rgb(252 246 232 / {0.6 * rng.float()})")
    }
  }
}
