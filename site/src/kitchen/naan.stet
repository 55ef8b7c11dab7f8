// One bread. The sheet says where its patches are, and the dough says what's in them.
import ../motion/mesh
import ../motion/sheet { Forces, Sheet }
import ../motion/vector { Vector, ramp }
import ../rules/dough { Dough }
import ../rules/patch { Area }
import ./stage

const ball_radius = 52.0

// Growth slows from the first of these lengths, and ends just before the sheet would be taut.
const large_length = 245.0
const full_length = sheet.longest - 1.0

pub data Naan {
  dough: Dough,
  sheet: Sheet,
  // The patch in the middle of each fingerprint.
  prints: List<Int> = [],
  // How far each point has curled away from the wall, in millimeters.
  curls: List<F64> = List.filled(mesh.disc.size, 0.0),
}

// A fresh ball, which is domed, so the patches in its middle get the largest shares.
pub fn Naan.new() -> Naan {
  ball = Sheet(stage.middle, ball_radius)
  areas = areas_of(ball)
  bulks = List.filled_by(areas.size, i => bulk_in_dome(i, areas[i]))
  Naan { dough: Dough(areas, bulks), sheet: ball }
}

// The dough that a patch needs beyond its least share, in hundredths of a milligram.
fn bulk_in_dome(index: Int, area: Area) -> Int {
  place = sheet.triangle_at(mesh.disc, mesh.patches[index]).middle()
  height = 6.0 + 12.2 * (1.0 - place.dot(place)).sqrt()
  (F64(area) * height - F64(100 * patch.least_share)).to_int_clamped(low: 0)
}

fn areas_of(shape: Sheet) -> List<Area> {
  var areas = List<Area>()
  for i in 0..mesh.patches.size {
    areas.push((shape.patch(i).area().abs() * 100.0).round().to_int_clamped(1, patch.most_area))
  }

  areas
}

pub fn Naan.tick(edit self, forces: Forces) {
  claim @dough.patches.size == mesh.patches.size

  @sheet.tick(forces)
  @measure()
}

// Tells the dough how large its patches have become, so that it's as thin as it looks.
pub fn Naan.measure(edit self) { @dough.stretch_to(areas_of(@sheet)) }

// In millimeters.
pub fn Naan.thickness(self, index: Int) -> F64 {
  F64(@dough.patches[index].thickness()) / F64(patch.millimeter)
}

// From 1 when it's fully relaxed to 0.25 when it's as tight as it gets.
pub fn Naan.slackness(self) -> F64 {
  1.0 - 0.75 * F64(@dough.tightness) / F64(dough.most_tightness)
}

// This falls from 1 to 0 as the bread grows too long for the oven's wall.
pub fn Naan.room_to_grow(self) -> F64 { ramp(@sheet.length(), full_length, large_length) }

pub fn Naan.is_taut(self) -> Bool { @room_to_grow() == 0.0 }

pub fn Naan.has_curled(self) -> Bool { @curls.any(curl => curl > 0.0) }

// Slides the bread a little of the way to the middle of the stage.
pub fn Naan.drift_to_middle(edit self) {
  @sheet.move_by((stage.middle - @sheet.bounds().middle()) * 0.06)
}

test "a fresh ball is too thick to blister, and thickest in the middle" {
  naan = Naan()
  expect naan.dough.gauge_percents() == dough.GaugePercents { thin: 0, right: 0, thick: 100 }
  expect naan.thickness(0) > 2.0 * naan.thickness(mesh.patches.size - 1)
}

test "a fresh ball is 120,000 mg, in 2,400 patches" {
  patches = Naan().dough.patches
  expect patches.size == 2400 and patches.sum(piece => piece.share) == 120_000
}
