import ../motion/sheet { Sheet, bounds_of }
import ./baker { patted, swing_for }

fn hanging_after(seconds_of_swinging: Int) -> Sheet {
  var game = patted()
  game.make(:lift)
  swing_for(edit game, seconds_of_swinging)
  game.make(:cancel)
  game.advance(5.0)
  game.naan.sheet
}

// The width of the dough at some fraction of the way down it.
fn width_at(dough: Sheet, part: F64) -> F64 {
  level = dough.bounds().top + part * dough.bounds().height()
  bounds_of(dough.points.filter(point => point.y.is_near(level, 5.0))).width()
}

test "swinging draws a round out into a teardrop, which is narrow at the top" {
  (still, swung) = (hanging_after(0), hanging_after(3))
  expect swung.bounds().height() > still.bounds().height() + 40.0
  expect width_at(swung, 0.2) < 0.65 * width_at(swung, 0.75)
}

test "no amount of swinging makes it too long for the wall" {
  expect hanging_after(30).bounds().bottom < stage.coals_top
}
