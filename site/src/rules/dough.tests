test "the dough is shared out by bulk, on top of each patch's least share" {
  dough = Dough([100, 100, 100], [0, 1, 2])
  expect dough.patches.map(patch => patch.share) == [20, 40_000, 79_980]
}

test "work tightens the dough and rest relaxes it, within limits" {
  var dough = Dough([100], [1])
  dough.work(300)
  dough.rest(100)
  expect dough.tightness == 200
  dough.work(5000)
  expect dough.tightness == 1000
  dough.rest(5000)
  expect dough.tightness == 0
}
