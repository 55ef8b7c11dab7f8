import ./baker
import ./stage

// Slaps hanging dough as if it were let go with this force, and forgets the cues so far. No move
// gives still dough a force, so this calls the private `slap_on`, which baker.tests can't reach.
pub fn let_go(take game: Kitchen, force: Force) -> Kitchen {
  game.slap_on(force, was_let_go: true)
  _ = game.take_cues()
  game
}

test "each touch, slap and fall is announced once" {
  var game = Kitchen()
  baker.tap(edit game, :flour, stage.middle)
  baker.tap(edit game, :hand, Vector(5.0, 5.0))
  expect game.take_cues() == [:touch(:flour, stage.middle)]
  game = baker.swung(game)
  game.make(:slap)
  game.advance(5.0)
  expect game.take_cues() == [:slap, :fall] and game.take_cues().is_empty()
}

// The rules see only the areas that they're given, so those have to be the ones on the screen.
fn expect_sound(naan: Naan) {
  expect naan.sheet.length() < stage.height
  for i, piece in naan.dough.patches {
    expect F64(piece.area).is_near(naan.sheet.patch(i).area().abs() * 100.0, 1.0)
  }
}

type Stroke { tool: Tool, from: (i8, i8), to: (i8, i8), ticks: Int where 0 <= it <= 20 }

type Strokes = List<Stroke> where it.size <= 5

fn make_stroke(edit game: Kitchen, stroke: Stroke) {
  game.make(
    :press(stroke.tool, stage.middle + Vector(F64(stroke.from.0), F64(stroke.from.1)) * 0.4)
  )
  game.make(:drag(stage.middle + Vector(F64(stroke.to.0), F64(stroke.to.1)) * 3.0))
  game.advance(F64(stroke.ticks) * tick_seconds)
}

test "rough handling leaves the dough in one piece" (strokes: Strokes, swung: Stroke) {
  set_time_limit(120s)
  var game = Kitchen()
  for stroke in strokes {
    make_stroke(edit game, stroke)
    expect_sound(game.naan)
    game.make(:release)
  }

  game.make(:lift)
  make_stroke(edit game, swung)
  game.make(:release)
  game.advance(0.1)
  expect_sound(game.naan)
}

test "scribbling with a fingertip can't spread the dough beyond the oven" {
  set_time_limit(120s)
  var game = Kitchen()
  game.make(:press(:fingertip, stage.middle))
  for i in 0..200 {
    game.make(:drag(stage.middle + Vector((F64(i) * 2.1).sin(), (F64(i) * 1.3).cos()) * 190.0))
    game.advance(0.05)
  }

  expect game.naan.sheet.length() < 330.0
  expect_sound(baker.slapped_by_button(baker.swung(game)).naan)
}

test "only the oven dries the dough" {
  var game = Kitchen()
  baker.tap(edit game, :water, stage.middle)
  waters = game.naan.dough.patches.map(piece => piece.water)
  baker.tap(edit game, :fingertip, stage.middle)
  baker.pat_around(edit game)
  make_stroke(edit game, Stroke { tool: :hand, from: (100, 0), to: (30, 0), ticks: 20 })
  game.make(:rest)
  game.advance(2.2)
  game = baker.slapped_by_button(baker.swung(game))
  expect game.naan.dough.patches.map(piece => piece.water) == waters

  game.advance(10.0)
  for i, piece in game.naan.dough.patches { expect piece.water < waters[i] }
}

test "the frame rate makes no difference to the dough" {
  var smooth = Kitchen()
  baker.tap(edit smooth, :hand, stage.middle)
  var jerky = copy smooth
  for _ in 0..144 { smooth.advance(1.0 / 144.0) }
  for _ in 0..4 { jerky.advance(0.25) }
  expect smooth.naan.dough == jerky.naan.dough
}

test "a press that began on the bench doesn't slap the dough when it ends" {
  var game = Kitchen()
  game.make(:press(:hand, stage.middle))
  game.make(:lift)
  game.make(:release)
  expect game.scene is :swing(_)
}

// Halfway along the longest side that any patch has, which is where the dough is most drawn out.
fn most_drawn_out(naan: Naan) -> Vector {
  var place = Vector {}, longest = 0.0
  for i in 0..naan.dough.patches.size {
    shape = naan.sheet.patch(i)
    for (from, to) in [(shape.a, shape.b), (shape.b, shape.c), (shape.c, shape.a)] {
      if from.distance_to(to) > longest {
        longest = from.distance_to(to)
        place = from.toward(to, 0.5)
      }
    }
  }

  place
}

test "a fingertip leaves a print where slow pulls have drawn the dough out" {
  set_time_limit(120s)
  var game = baker.patted()
  for _ in 0..2 {
    game.make(:press(:hand, stage.middle + Vector(10.0, 0.0)))
    game.make(:drag(stage.middle + Vector(230.0, 0.0)))
    game.advance(4.0)
    game.make(:rest)
    game.advance(2.2)
  }

  baker.tap(edit game, :fingertip, most_drawn_out(game.naan))
  expect game.naan.prints.size == 1
}
