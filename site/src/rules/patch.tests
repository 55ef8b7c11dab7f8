test "twice the area is half as thick" {
  var patch = Patch(60, 1000)
  expect patch.thickness() == 6 * millimeter
  patch.stretch_to(2000)
  expect patch.thickness() == 3 * millimeter and patch.share == 60
}

test "the least stretch of the thinnest patch still thins it" {
  expect Patch(least_share, most_area).thickness() < Patch(least_share, most_area - 1).thickness()
}
