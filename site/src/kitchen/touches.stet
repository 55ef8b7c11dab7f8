// What one touch of each tool does to the dough.
import ../motion/vector { Vector }
import ../rules/dough { has_tightened }
import ./naan { Naan }

pub table Tool | label: Str  | radius: F64 {
  hand         | "Hand"      | 62.0
  fingertip    | "Fingertip" | 8.0
  water        | "Water"     | 28.0
  flour        | "Flour"     | 28.0
}

// The thinnest that a palm and a fingertip can press the dough, in millimeters.
const palm_gap = 0.8
const fingertip_gap = 0.7

const dent_radius = 6.0
const print_radius = 12.0

// A press is on an old print if it's within 12 mm of that print's middle, wherever that is now.
pub spec fn is_on_old_print(naan: Naan, place: Vector) -> Bool {
  any index in naan.prints { naan.sheet.patch(index).middle().distance_to(place) <= 12.0 }
}

// Returns false if the dough wouldn't take the touch.
pub fn touch(edit naan: Naan, tool: Tool, place: Vector) -> Bool {
  // Taut dough refuses a fingertip, and stays as it was. Otherwise a pat or a fingertip is work,
  // and water and flour aren't.
  spec is_refused = tool == :fingertip and old naan.is_taut()
  claim match tool {
    _ if is_refused => identical(naan, old naan)
    :hand | :fingertip => has_tightened(old naan.dough, naan.dough)
    :water | :flour => naan.dough.tightness == old naan.dough.tightness
  }

  // Only a fingertip that's on no old print makes a new one, and no touch takes one away.
  spec is_new = tool == :fingertip and not is_refused and not is_on_old_print(old naan, place)
  claim naan.prints.size == old naan.prints.size + if is_new { 1 } else { 0 }
  claim every index in old naan.prints { naan.prints.has(index) }

  // Dough that's already taut would crumple if it were pushed aside.
  if tool == :fingertip and naan.is_taut() { return false }

  under = naan.sheet.patches_under(place, tool.radius)
  match tool {
    :hand => pat(edit naan, under)
    :fingertip => poke(edit naan, place)
    :water => moisten(edit naan, under, 160.0)
    :flour => moisten(edit naan, under, -220.0)
  }

  true
}

// A palm is flat, so it presses hardest on the thickest dough.
fn pat(edit naan: Naan, under: [(Int, F64)]) {
  strength = 0.4 * naan.slackness() * naan.room_to_grow()
  for (i, firmness) in under {
    // The last pat may still be spreading, so this goes by the thickness that it will settle at.
    thickness = F64(naan.dough.patches[i].share) / naan.sheet.resting_area(i)
    excess = max(thickness - palm_gap, 0.0)
    naan.sheet.spread(i, 1.0 + strength * firmness * excess / (excess + 7.0))
  }

  naan.dough.work(100)
}

fn poke(edit naan: Naan, place: Vector) {
  nearest = naan.sheet.nearest_patch(place)

  // This comes before the dent, which pushes the old prints aside.
  is_on_print =
    naan.prints.any(index => naan.sheet.patch(index).middle().distance_to(place) <= print_radius)
  if not is_on_print { naan.prints.push(nearest) }

  growth = (naan.thickness(nearest) / fingertip_gap).clamp(1.0, 4.4)
  naan.sheet.dent(naan.sheet.patch(nearest).middle(), dent_radius, growth)
  naan.measure()
  naan.dough.work(8)
}

fn moisten(edit naan: Naan, under: [(Int, F64)], change: F64) {
  for (i, firmness) in under {
    naan.dough.change_moisture(i, i16((change * firmness).to_int_clamped(-1000, 1000)))
  }
}
