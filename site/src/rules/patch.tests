test "twice the area is half as thick" {
  var patch = Patch(60, 1000)
  expect patch.thickness() == 6 * millimeter
  patch.stretch_to(2000)
  expect patch.thickness() == 3 * millimeter and patch.share == 60
}

test "the least stretch of the thinnest patch still thins it" {
  expect Patch(least_share, most_area).thickness() < Patch(least_share, most_area - 1).thickness()
}

// A patch of 60 mg is 6 mm thick at an area of 1000, and 2 mm at 3000.
fn baked(area: Area, moisture_change: i16 = 0, oven: Heat = 400 * degree) -> Patch {
  var patch = Patch(60, area)
  patch.change_moisture(moisture_change)
  for _ in 0..200 { patch.bake(oven) }
  patch
}

test "only dough from 2 to 6 mm thick blisters" {
  expect baked(1000).steam > 0 and baked(3000).steam > 0
  expect baked(999).steam == 0 and baked(3001).steam == 0
}

test "fresh dough rises into a proper blister in twenty seconds" {
  expect 40 <= baked(each(1000, 2000, 3000)).rise() <= 100
}

test "floured dough traps no steam, and wet dough traps more" {
  expect baked(2000, moisture_change: -200).steam == 0
  expect baked(2000, moisture_change: 200).steam > baked(2000).steam
}

test "an oven that can't boil water neither blisters nor browns" {
  patch = baked(2000, oven: 99 * degree)
  expect patch.steam == 0 and patch.browning == 0 and patch.moisture() == 400
}

test "thin or dry dough browns first" {
  expect baked(4000).browning > baked(2000).browning > baked(900).browning
  expect baked(2000).browning > baked(2000, moisture_change: 200).browning
}

// At these areas, a patch of 60 mg is from 30 mm thick down to just over 6 mm.
type ThickArea = Int where 200 <= it < 1000

test "dough over 6 mm cooks slowly, but it's golden in the end" (area: ThickArea) {
  var patch = baked(area)
  expect patch.gauge() == :thick and patch.browning < golden <= baked(2000).browning
  for _ in 0..1500 { patch.bake(400 * degree) }
  expect patch.browning >= golden
}

test "no amount of water or flour takes the moisture past its limits" (changes: List<i16>) {
  var patch = Patch(60, 2000)
  for change in changes {
    patch.change_moisture(change)
    expect 240 <= patch.moisture() <= 600
  }
}
