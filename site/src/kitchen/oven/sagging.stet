// How a bread hangs from the wall, and slides down it until it has set.
part of oven

const gravity = 1500.0

// Dough slides down the wall for this long, until it has set.
const setting_seconds = 4.0

// A wild slap can throw a bread's edge past the wall's margin, and a loose edge can droop past it.
// So these stop it, for as long as most of the bread is on the wall.
const wall_edges = Bounds {
  left: 1.0,
  top: 1.0,
  right: stage.width - 1.0,
  bottom: stage.coals_top - 1.0,
}

fn Oven.forces(self) -> Forces {
  fence = if @stuck_percent() >= 50 { some(wall_edges) } else { none }
  Forces { pins: @pins(), gravity, drag: 3.0, fence }
}

fn Oven.pins(self) -> List<Pin> {
  holds = holds_of(@stuck)
  List.filled_by(holds.size, point => Pin {
    point,
    place: @anchors[point],
    strength: 0.02 * holds[point],
  })
}

// Soft dough slides, and the thick and low parts slide furthest.
fn Oven.sag(edit self, edit naan: Naan) {
  softness = ramp(F64(@ticks) / F64(ticks_per_second), setting_seconds, 0.0)
  if softness == 0.0 { return }
  box = naan.sheet.bounds()
  thicknesses = mesh.at_points(i => min(naan.thickness(i), 8.0))
  for point, thickness in thicknesses {
    lowness = (@anchors[point].y - box.top) / box.height()
    @anchors[point].y += softness * (0.01 + lowness * (0.05 + 0.004 * thickness))
  }

  naan.sheet.give(0.05 * softness)
}
