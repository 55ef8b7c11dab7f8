// How a bread's weight strains its grip. rules/wall.stet decides from this which patches peel.
part of oven

// A hanging bread pulls hardest at its top, and wherever it has already begun to peel.
fn leverages(stuck: [Bool], bread: Sheet) -> List<Leverage> {
  box = bread.bounds()
  holds = holds_of(stuck)
  var found = List<Leverage>()
  for i, corners in mesh.patches {
    height = (box.bottom - bread.patch(i).middle().y) / box.height()
    looseness = 3.0 - holds[corners.a] - holds[corners.b] - holds[corners.c]
    found.push((100.0 + 130.0 * height.powi(3) + 25.0 * looseness).to_int_clamped(1, 1000))
  }

  found
}

// The percentage of the bread's grip that its weight is using up.
pub fn Oven.strain_percent(self, naan: Naan) -> Int {
  var grip = 0
  for i, piece in naan.dough.patches {
    if @stuck[i] { grip += wall.grip(piece) }
  }

  100 * dough_weight / max(grip, dough_weight)
}
