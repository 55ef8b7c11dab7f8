// Chooses the color of each pixel of the bread.
import ../motion/vector { Vector, ramp }
import ./color { Color }
import ./grain { Grain }
import ./raster
import ./skin { Skin }
import ./surface { Sample }

const wet_stain = Color(14.0, 24.0, 36.0)
const flour = Color(255.0, 253.0, 248.0)

pub data Look { grain: Grain, skin: Skin, shows_map: Bool = false, is_buttered: Bool = false }

pub fn Look.new() -> Look { Look { grain: Grain(), skin: Skin.smooth() } }

pub fn Look.shade(self, sample: Sample) -> Color {
  u = u16(sample.u.to_int_clamped(0, raster.width - 1))
  v = u16(sample.v.to_int_clamped(0, raster.height - 1))
  noise = @grain.at(u, v)
  roughness = Vector(@grain.at(u + 1, v) - noise, @grain.at(u, v + 1) - noise)
  texel = @skin.at(u, v)
  dome = Vector(F64(texel.slope_x), F64(texel.slope_y)) * sample.rise
  slope = Vector(sample.slope_x, sample.slope_y) + dome + roughness * (0.2 + 0.3 * sample.rise)
  if @shows_map { return lit(color.on_map(sample.thickness), slope, 0.0) }

  crust = color.crust(tone(sample, F64(texel.scorch) * sample.rise, noise))
  if @is_buttered { return lit(buttered(crust), slope + roughness * 0.6, 1.0) }
  if sample.dampness >= 0.0 {
    wetness = sample.dampness
    return lit(crust - wet_stain * wetness, slope + roughness * wetness, wetness)
  }

  dusting = -sample.dampness * (0.7 + 0.5 * @grain.at(u * 3, v * 3))
  lit(crust + (flour - crust) * dusting, slope, 0.0)
}

fn buttered(crust: Color) -> Color { Color(crust.r, crust.g * 0.94, crust.b * 0.72) }

// A blister's top browns early and then slows down, while flat crust starts late and catches up.
fn tone(sample: Sample, scorch: F64, noise: F64) -> F64 {
  browning = sample.browning
  top = ramp(scorch * (1.0 + 0.6 * noise), 0.0, 1.15) * browning / (0.7 + browning)
  flat = (0.25 - 0.11 * sample.rise + 0.03 * browning * browning) * browning
  0.03 + 0.02 * noise + min(flat, 0.84) * (1.0 + 0.4 * noise) + top
}

// The lamp is above and to the left. Shadows lose more blue than red, as they do in real dough.
fn lit(base: Color, slope: Vector, gloss: F64) -> Color {
  flatness = 1.0 / (1.0 + slope.dot(slope)).sqrt()
  light = 0.58 + 0.54 * (slope.dot(Vector(0.4, 0.52)) + 0.75) * flatness
  glint = ramp((slope.dot(Vector(0.21, 0.28)) + 0.937) * flatness, 0.95 + 0.02 * gloss, 1.015)
    * (10.0 + 85.0 * gloss)
  Color(
    base.r * (0.15 + 0.85 * light) + glint,
    base.g * light + glint,
    base.b * (1.2 * light - 0.2) + glint,
  )
}

const plain = Sample {
  u: 0.0,
  v: 0.0,
  slope_x: 0.0,
  slope_y: 0.0,
  thickness: 3.0,
  dampness: 0.0,
  rise: 1.0,
  browning: 0.0,
}

// A blister is no darker than the rest until the bread browns.
expect tone(plain, 1.0, 0.0) == tone(plain, 0.0, 0.0)
expect tone(Sample { ..plain, browning: 1.0 }, 1.0, 0.0) > 0.75
expect tone(Sample { ..plain, browning: 1.0 }, 0.0, 0.0) < 0.25
