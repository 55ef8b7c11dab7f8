const right_edge = Vector(285.0, 200.0)

fn run(edit bench: Bench, edit naan: Naan, ticks: Int) {
  for _ in 0..ticks { bench.tick(edit naan) }
}

fn tap(edit naan: Naan, tool: Tool, place: Vector) {
  var bench = Bench()
  bench.press(edit naan, tool, place)
  bench.release(edit naan)
  run(edit bench, edit naan, 40)
}

// Pulls the ball's edge by 70 mm, and returns how much wider it is while held, and afterward.
fn pull_over(take naan: Naan, ticks: Int) -> (F64, F64) {
  var bench = Bench()
  bench.press(edit naan, :hand, right_edge)
  for tick in 1..=ticks {
    bench.drag(edit naan, right_edge + Vector(70.0 * F64(tick) / F64(ticks), 0.0))
    bench.tick(edit naan)
  }

  held = naan.sheet.bounds().width()
  bench.release(edit naan)
  run(edit bench, edit naan, 60)
  (held - 104.0, naan.sheet.bounds().width() - 104.0)
}

fn tight_ball() -> Naan {
  var ball = Naan()
  ball.dough.work(1000)
  ball
}

test "dough springs back from a quick pull, and yields to a slow one" {
  (quick_held, quick_kept) = pull_over(Naan(), 10)
  (slow_held, slow_kept) = pull_over(Naan(), 180)
  expect quick_held > 55.0 and slow_held > 55.0
  expect quick_kept < 10.0 and slow_kept > 35.0
}

test "tight dough keeps less of a pull, and spreads less under a pat" {
  expect pull_over(tight_ball(), 90).1 < 0.5 * pull_over(Naan(), 90).1

  var tight = tight_ball(), relaxed = Naan()
  tap(edit tight, :hand, stage.middle)
  tap(edit relaxed, :hand, stage.middle)
  expect 104.0 < tight.sheet.length() < relaxed.sheet.length() - 8.0
}

test "a pat tightens the dough, and it relaxes when it's left alone" {
  var ball = Naan(), bench = Bench()
  tap(edit ball, :hand, stage.middle)
  expect ball.dough.tightness == 100 - 40
  run(edit bench, edit ball, 60)
  expect ball.dough.tightness == 0
}

// They do more than ten slow pats, since the dough has no time to spread out from under the palm.
test "ten pats in one frame don't flatten the dough to paper" {
  var ball = Naan(), bench = Bench()
  for _ in 0..10 { _ = touches.touch(edit ball, :hand, stage.middle) }
  run(edit bench, edit ball, 60)
  expect ball.dough.gauge_percents().thin == 0
}

test "a press that misses the dough, or is interrupted, isn't a pat" {
  var ball = Naan(), bench = Bench()
  tap(edit ball, each(Tool.all), Vector(330.0, 200.0))
  bench.press(edit ball, :hand, stage.middle)
  bench.cancel()
  bench.release(edit ball)
  expect ball.dough == Naan().dough
}

type PatchIndex = Int where 0 <= it < 2400

// A dent widens a patch at once, and these go well beyond what any pull has been seen to do.
type Growth = Int where 1 <= it <= 30

test "every tool touches the dough wherever it's pressed, however wide the patch has become" (
  tool: Tool,
  index: PatchIndex,
  growth: Growth,
  weights: (u8, u8, u8),
) {
  var ball = Naan(), bench = Bench()
  ball.sheet.dent(ball.sheet.patch(index).middle(), 6.0, F64(growth))
  ball.measure()
  shape = ball.sheet.patch(index)
  (a, b, c) = (F64(weights.0) + 1.0, F64(weights.1) + 1.0, F64(weights.2) + 1.0)
  place = (shape.a * a + shape.b * b + shape.c * c) / (a + b + c)

  before = ball.dough
  bench.press(edit ball, tool, place)
  bench.release(edit ball)
  expect bench.cues == [:touch(tool, place)]
  expect ball.dough != before and ball.prints.size == if tool == :fingertip { 1 } else { 0 }
}

// These rounds are taut or nearly so, and a stroke may make one taut on its way.
type Radius = Int where 150 <= it <= 157

// Returns how many presses of a stroke were heard, and how many prints it left.
fn stroke_over(radius: Radius, from: Vector, to: Vector) -> (Int, Int) {
  var round = Naan { ..Naan(), sheet: sheet.Sheet(stage.middle, F64(radius)) }, bench = Bench()
  round.measure()
  var replayed = copy round, new_prints = 0
  bench.make(edit round, :press(:fingertip, stage.middle + from))
  bench.make(edit round, :drag(stage.middle + to))
  bench.make(edit round, :release)

  // The presses that were heard account for every dent, and those on no old print for every print.
  for cue in bench.cues {
    :touch(:fingertip, place) = cue else panic("something else was heard")
    middles = replayed.prints.map(index => replayed.sheet.patch(index).middle())
    if middles.all(middle => middle.distance_to(place) > 12.0) { new_prints += 1 }
    expect touches.touch(edit replayed, :fingertip, place)
  }

  expect replayed.sheet == round.sheet and round.prints.size == new_prints
  (bench.cues.size, round.prints.size)
}

test "a fingertip is heard once for each print that it presses, however large the dough" (
  radius: Radius,
  from: (i8, i8),
  to: (i8, i8),
) {
  _ = stroke_over(radius, Vector(F64(from.0), F64(from.1)), Vector(F64(to.0), F64(to.1)))
}

// Its first print is on the dough, further in than it was pressed.
test "a stroke that begins just off the edge can press its first print twice" {
  expect stroke_over(150, Vector(110.0, 111.0), Vector(88.0, 89.0)) == (2, 1)
}

test "a fingertip thins only the dough that's under it" {
  var ball = Naan()
  tap(edit ball, :fingertip, stage.middle)
  expect ball.thickness(0) < 0.5 * Naan().thickness(0)
  expect ball.thickness(1200).is_near(Naan().thickness(1200), 0.5)
}

test "a fingertip leaves dough about a quarter as thick" {
  var ball = Naan()
  tap(edit ball, :fingertip, ball.sheet.patch(0).middle())
  expect (ball.thickness(0) / Naan().thickness(0)).is_near(0.25, 0.03)
}

test "one quick stroke of water wets its whole path, and nothing else" {
  var ball = Naan(), bench = Bench()
  bench.press(edit ball, :water, Vector(240.0, 20.0))
  bench.drag(edit ball, Vector(240.0, 380.0))
  expect ball.dough.patches[0].moisture() == 600 and ball.dough.patches[2399].moisture() == 400
}
