// Which presses of a fingertip count as new prints.
import math { tau }
import ../crust/picture { Picture }
import ../crust/shading { Look }
import ../motion/vector { Vector }
import ./baker { hung, patted, tap, verdict_in }
import ./kitchen { Kitchen }
import ./stage

fn drawn_prints(game: Kitchen) -> List<Vector> {
  Picture(game.naan, Look()).prints.map(mark => mark.place)
}

test "eight presses around one spot are all heard but make one print, and five in a row make five" {
  set_time_limit(120s)
  circle = List.filled_by(8, i => {
    Vector(10.0, 10.0) + Vector.at_angle(tau * 137.5 / 360.0 * F64(i)) * 4.0
  })

  row = List.filled_by(5, i => Vector(20.0 * F64(i - 2), 0.0))
  (offsets, prints, name) = each((circle, 1, "classic"), (row, 5, "signature"))

  var game = patted()
  _ = game.take_cues()
  for offset in offsets { tap(edit game, :fingertip, stage.middle + offset) }
  expect game.take_cues().size == offsets.size and drawn_prints(game).size == prints

  game = hung(game)
  game.make(:slap)
  expect verdict_in(game, 20.0).name == name
}
