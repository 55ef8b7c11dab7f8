// One bread. The sheet says where its patches are, and the dough says what's in them.
import ../motion/mesh
import ../motion/sheet { Forces, Sheet }
import ../rules/dough { Dough }
import ../rules/patch { Area, Gauge, Patch }
import ./stage

const ball_radius = 52.0

pub data Naan { dough: Dough, sheet: Sheet }

// A fresh ball, which is domed, so the patches in its middle get the largest shares.
pub fn Naan.new() -> Naan {
  ball = Sheet(stage.middle, ball_radius)
  Naan { dough: Dough(areas_of(ball), mesh.patches.map(dome_height)), sheet: ball }
}

fn dome_height(corners: mesh.Corners) -> Int {
  place = sheet.triangle_at(mesh.disc, corners).middle()
  ((1.0 - place.dot(place)).sqrt() * 1000.0).to_int_clamped(0, 1000)
}

fn areas_of(shape: Sheet) -> List<Area> {
  var areas = List<Area>()
  for i in 0..mesh.patches.size {
    areas.push((shape.patch(i).area().abs() * 100.0).round().to_int_clamped(1, patch.most_area))
  }

  areas
}

// Moves the sheet on by a tick, and then measures it, so that the dough is as thin as it looks.
pub fn Naan.tick(edit self, forces: Forces) {
  @sheet.tick(forces)
  @dough.stretch_to(areas_of(@sheet))
}

// In millimeters.
pub fn Naan.thickness(self, index: Int) -> F64 {
  F64(@dough.patches[index].thickness()) / F64(patch.millimeter)
}

// The percentage of the bread's area that passes a test.
pub fn Naan.percent(self, passes: fn(Patch) -> Bool) -> Int {
  whole = @dough.patches.sum(piece => piece.area)
  part = @dough.patches.sum(piece => if passes(piece) { piece.area } else { 0 })
  (part * 100 + whole / 2) / whole
}

pub fn Naan.percent_of(self, gauge: Gauge) -> Int { @percent(piece => piece.gauge() == gauge) }

test "a fresh ball is too thick to blister, and thickest in the middle" {
  naan = Naan()
  expect naan.percent_of(:thick) == 100
  expect naan.thickness(0) > 2.0 * naan.thickness(mesh.patches.size - 1)
}
