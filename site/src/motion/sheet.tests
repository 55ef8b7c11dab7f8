fn total_area(sheet: Sheet) -> F64 {
  var area = 0.0
  for i in 0..mesh.patches.size { area += sheet.patch(i).area() }
  area
}

test "the patches tile the disc, and none is inside out" {
  sheet = Sheet(Vector {}, 100.0)
  expect total_area(sheet).is_near(31_416.0, 20.0)
  for i in 0..mesh.patches.size { expect sheet.patch(i).area() > 10.0 }
}

test "a sheet that's left alone stays as it is" {
  var sheet = Sheet(Vector(5.0, 7.0), 50.0)
  for _ in 0..30 { sheet.tick(Forces { drag: 0.0 }) }
  expect sheet.points[mesh.rim_start].distance_to(Vector(55.0, 7.0)) < 0.001
}

test "a sheet settles at the size that its patches want" {
  var sheet = Sheet(Vector {}, 50.0)
  for i in 0..mesh.patches.size { sheet.spread(i, 1.2) }
  for _ in 0..90 { sheet.tick(Forces { drag: 12.0 }) }
  expect sheet.bounds().width().is_near(120.0, 0.1)
}

test "a dropped sheet falls as far as gravity says" {
  var sheet = Sheet(Vector {}, 50.0)
  for _ in 0..60 { sheet.tick(Forces { gravity: 200.0, drag: 0.0 }) }
  expect sheet.middle().distance_to(Vector(0.0, 100.0)) < 0.5
}

test "a sheet that's too large every way is drawn in to where it's held, or else to its middle" {
  (point, strength) = each((0, 0.0), (mesh.rim_start, 1.0))
  var sheet = Sheet(Vector {}, 170.0)
  place = sheet.points[point]
  sheet.tick(Forces { pins: [Pin { point, place, strength }], drag: 9.0 })
  expect sheet.length().is_near(314.0, 0.2) and sheet.points[point].distance_to(place) < 1.0
  expect sheet.bounds().width() < 315.0 and sheet.bounds().height() < 315.0
}
