test "the dough is shared out by bulk, on top of each patch's least share" {
  dough = Dough([100, 100, 100], [0, 1, 2])
  expect dough.patches.map(patch => patch.share) == [20, 40_000, 79_980]
}

test "the gauges are counted by area, and not by patch" {
  // At 120 mg each, these are 1, 3 and 12 mm thick.
  areas: List<Area> = List.filled(100, 12_000) + List.filled(100, 4000) + List.filled(800, 1000)
  percents = Dough(areas, List.filled(1000, 1)).gauge_percents()
  expect percents == GaugePercents { thin: 50, right: 16, thick: 34 }
}

test "work tightens the dough and rest relaxes it, within limits" {
  var dough = Dough([100], [1])
  dough.work(300)
  dough.rest(100)
  expect dough.tightness == 200
  dough.work(5000)
  expect dough.tightness == 1000
  dough.rest(5000)
  expect dough.tightness == 0
}
