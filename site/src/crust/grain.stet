// A tile of cloudy noise, which gives dough and char their texture.
import random
import ../motion/vector { ramp }

const side = 256

pub type Grain { values: List<F64> }

pub fn Grain.new() -> Grain {
  var values = List.filled(side * side, 0.0)
  for (cell, weight) in [(32, 0.4), (16, 0.35), (8, 0.35), (4, 0.25), (2, 0.12)] {
    add_octave(edit values, cell, weight)
  }

  Grain { values }
}

// Blends between random numbers on a grid whose cells are `cell` pixels wide.
fn add_octave(edit values: [F64], cell: Int, weight: F64) {
  var rng = random.new(cell)
  cells = side / cell
  knots = List.filled_by(cells * cells, _ => (rng.float() * 2.0 - 1.0) * weight)
  for y in 0..side {
    (above, below) = (y / cell * cells, (y / cell + 1) % cells * cells)
    down = ramp(F64(y % cell), 0.0, F64(cell))
    for x in 0..side {
      (left, right) = (x / cell, (x / cell + 1) % cells)
      across = ramp(F64(x % cell), 0.0, F64(cell))
      upper = knots[above + left] * (1.0 - across) + knots[above + right] * across
      lower = knots[below + left] * (1.0 - across) + knots[below + right] * across
      values[y * side + x] += upper * (1.0 - down) + lower * down
    }
  }
}

// Mostly between -1 and 1.
pub fn Grain.at(self, x: u16, y: u16) -> F64 { @values[(Int(y) & 255) * side + (Int(x) & 255)] }
