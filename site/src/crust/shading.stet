// Chooses the color of each pixel of the bread.
import ../motion/vector { ramp }
import ./color
import ./grain { Grain }
import ./surface { Sample }

pub data Look { grain: Grain, shows_map: Bool = false }

pub fn Look.new() -> Look { Look { grain: Grain() } }

pub fn Look.shade(self, sample: Sample, edit pixels: [u8], at: Int) {
  u = u16(sample.u.to_int_clamped(0, 958))
  v = u16(sample.v.to_int_clamped(0, 798))
  noise = @grain.at(u, v)
  slope_x = sample.slope_x + (@grain.at(u + 1, v) - noise) * 0.2
  slope_y = sample.slope_y + (@grain.at(u, v + 1) - noise) * 0.2
  base = if @shows_map { color.on_map(sample.thickness) } else { color.crust(0.02 + 0.03 * noise) }

  // The lamp is above and to the left.
  flatness = 1.0 / (1.0 + slope_x * slope_x + slope_y * slope_y).sqrt()
  light = 0.5 + 0.62 * (0.4 * slope_x + 0.52 * slope_y + 0.75) * flatness
  shine = ramp((0.21 * slope_x + 0.28 * slope_y + 0.937) * flatness, 0.95, 1.02) * 10.0
  pixels[at] = byte(base.r * (0.12 + 0.88 * light) + shine)
  pixels[at + 1] = byte(base.g * light + shine)
  pixels[at + 2] = byte(base.b * (1.15 * light - 0.15) + shine)
  pixels[at + 3] = 255
}

fn byte(level: F64) -> u8 { u8(level.to_int_clamped(0, 255)) }
