// Which presses of a fingertip count as new prints.
import math { tau }
import ../crust/picture { Picture }
import ../crust/shading { Look }
import ../motion/vector { Vector }
import ./baker { hung, pat_around, patted, slapped_by_button, tap, verdict_in }
import ./kitchen { Kitchen }
import ./naan { Naan }
import ./stage
import ./touches

fn drawn_prints(game: Kitchen) -> List<Vector> {
  Picture(game.naan, Look()).prints.map(mark => mark.place)
}

test "eight presses around one spot are all heard but make one print, and five in a row make five" {
  set_time_limit(120s)
  circle = List.filled_by(8, i => {
    Vector(10.0, 10.0) + Vector.at_angle(tau * 137.5 / 360.0 * F64(i)) * 4.0
  })

  row = List.filled_by(5, i => Vector(20.0 * F64(i - 2), 0.0))
  (offsets, prints, name) = each((circle, 1, "classic"), (row, 5, "signature"))

  var game = patted()
  _ = game.take_cues()
  for offset in offsets { tap(edit game, :fingertip, stage.middle + offset) }
  expect game.take_cues().size == offsets.size and drawn_prints(game).size == prints
  expect verdict_in(slapped_by_button(hung(game)), 20.0).name == name
}

test "a press is on a print up to 12 mm from where it's drawn, after the dough has spread under it" {
  set_time_limit(120s)
  var game = patted(pats: 4)
  pressed = stage.middle + Vector(45.0, 0.0)
  tap(edit game, :fingertip, pressed)
  pat_around(edit game, pats: 10)
  middle = drawn_prints(game)[0]
  expect middle.distance_to(pressed) > 12.0

  for i in 0..8 {
    for (distance, prints) in [(11.9, 1), (12.1, 2)] {
      var again = copy game
      again.make(:press(:fingertip, middle + Vector.at_angle(tau * F64(i) / 8.0) * distance))
      expect again.naan.prints.size == prints
    }
  }
}

test "a press on an old print dents and tightens the dough just as it would without that print" {
  var printed = Naan()
  _ = touches.touch(edit printed, :fingertip, stage.middle)
  var plain = Naan { ..printed, prints: [] }
  _ = touches.touch(edit printed, :fingertip, stage.middle + Vector(8.0, 0.0))
  _ = touches.touch(edit plain, :fingertip, stage.middle + Vector(8.0, 0.0))
  expect printed.prints.size == 1 and printed.sheet == plain.sheet and printed.dough == plain.dough
}
