// Red, green and blue, each from 0 to 255.
pub data Color { r: F64, g: F64, b: F64 }
pub Color is vector

pub fn Color.new(r: F64, g: F64, b: F64) -> Color { Color { r, g, b } }

// A depth of 1 is the deepest shadow. It loses more blue than red, as it does in real dough.
pub fn Color.in_shadow(self, depth: F64) -> Color {
  Color(@r * (1.0 - 0.36 * depth), @g * (1.0 - 0.48 * depth), @b * (1.0 - 0.62 * depth))
}

// Raw dough, and then each fifth of the way to charcoal.
const crust_stops = [
  Color(240.0, 226.0, 196.0),
  Color(245.0, 220.0, 164.0),
  Color(228.0, 168.0, 82.0),
  Color(170.0, 92.0, 36.0),
  Color(84.0, 42.0, 22.0),
  Color(30.0, 22.0, 20.0),
]

// These are worked out beforehand, since every pixel needs one.
const crust_colors: List<Color> = List.filled_by(
  250,
  i => crust_stops[i / 50] + (crust_stops[i / 50 + 1] - crust_stops[i / 50]) * (F64(i % 50) / 50.0),
)

// A tone of 0 is raw, 0.4 is golden and 1 is charcoal.
pub fn crust(tone: F64) -> read Color { crust_colors[(tone * 250.0).to_int_clamped(0, 249)] }

// Each band of the thickness map darkens as the dough thickens.
const map_colors: List<Color> = List.filled_by(200, tenths => map_color(F64(tenths / 5) / 2.0))

fn map_color(thickness: F64) -> Color {
  if thickness < 2.0 { return Color(226.0, 88.0, 62.0) }
  if thickness < 6.0 {
    return Color(244.0, 200.0, 96.0) - Color(7.0, 11.0, 14.0) * (thickness - 3.5)
  }

  Color(104.0, 156.0, 206.0) - Color(3.0, 3.5, 3.0) * (thickness - 6.0)
}

pub fn on_map(thickness: F64) -> read Color {
  map_colors[(thickness * 10.0).to_int_clamped(0, 199)]
}

expect crust(-1.0) == crust_stops[0] and crust(0.4) == crust_stops[2] and crust(9.0).r < 32.0
