// Pressing on the dough that a soft slap left loose.
import ../motion/mesh
import ../motion/sheet { tick_seconds }
import ../motion/vector { Vector }
import ./baker { count_stuck, hung, oven_of, patted, press_all_over, slapped_by_button, verdict_in }
import ./kitchen { Kitchen }
import ./report { Report }
import ./touches { Tool }

// Lets go of hanging dough without swinging it, so that it's slapped with no force.
fn fluffed(take game: Kitchen) -> Kitchen {
  game.make(:press(:hand, Vector {}))
  game.make(:release)
  _ = game.take_cues()
  game
}

fn on_rim(game: Kitchen, step: Int) -> Vector {
  game.naan.sheet.points[mesh.rim_start + step % 120]
}

test "a press on a bread that the main button slapped does nothing, and isn't heard" {
  var game = slapped_by_button(hung(patted()))
  naan = game.naan
  press_all_over(edit game)
  expect game.naan == naan and game.take_cues().is_empty()
  expect count_stuck(game) == 2400 and Report.on(game).seconds_to_press == 0
}

test "a drag around the rim sticks it all and flattens it, and it bakes as a classic" {
  set_time_limit(120s)
  var game = fluffed(hung(patted()))
  game.advance(0.5)
  expect Report.on(game).seconds_to_press == 6 and game.naan.curls.any(curl => curl > 1.0)
  game.make(:press(:flour, on_rim(game, 0)))
  for step in 1..=24 {
    game.advance(0.1)
    game.make(:drag(on_rim(game, 5 * step)))
  }

  game.advance(0.1)
  expect Report.on(game).stuck_percent == 100 and Report.on(game).seconds_to_press == 0
  expect game.naan.curls.all(curl => curl == 0.0)
  expect verdict_in(game, 17.0) == :classic
}

test "any tool presses as the palm, leaves the dough as it is, and is heard only when it sticks" {
  set_time_limit(120s)
  loose = fluffed(hung(patted()))
  place = on_rim(loose, 30)
  for tool in Tool.all {
    var game = copy loose
    for cues in [1, 0] {
      game.make(:press(tool, place))
      game.make(:release)
      expect game.take_cues() == List.filled(cues, kitchen.Cue.press_on)
    }

    expect game.naan == loose.naan
    for i, is_stuck in oven_of(game).stuck {
      is_under = game.naan.sheet.patch(i).middle().distance_to(place) < 62.0
      expect is_stuck == (oven_of(loose).stuck[i] or is_under)
    }
  }
}

test "one long drag sticks all that it passes over, and a hand that has let go sticks nothing" {
  var game = fluffed(hung(patted()))
  (top, bottom) = (game.naan.sheet.bounds().top, game.naan.sheet.bounds().bottom)
  game.make(:press(:hand, Vector(0.0, top)))
  expect count_stuck(game) == 1600
  game.make(:drag(Vector(480.0, top)))
  game.make(each(:release, :cancel))
  game.make(:drag(Vector(240.0, bottom)))
  for i, was_missed in oven_of(fluffed(hung(patted()))).missed {
    is_under = game.naan.sheet.patch(i).middle().y < top + 62.0
    expect oven_of(game).missed[i] == (was_missed and not is_under)
  }
}

test "a press sticks until the last tick of the sixth second, and then even a drag does nothing" {
  set_time_limit(120s)
  var game = fluffed(hung(patted()))
  game.advance(5.9)
  game.make(:press(:hand, on_rim(game, 0)))
  expect count_stuck(game) > 1600 and game.take_cues() == [:press_on]
  game.advance(5.0 * tick_seconds)
  game.make(:drag(on_rim(game, 15)))
  expect Report.on(game).seconds_to_press == 1 and game.take_cues() == [:press_on]

  game.advance(tick_seconds)
  stuck = oven_of(game).stuck
  game.make(:drag(on_rim(game, 45)))
  game.make(:release)
  press_all_over(edit game)
  expect oven_of(game).stuck == stuck and game.take_cues().is_empty()
  expect Report.on(game).seconds_baked == 6 and Report.on(game).seconds_to_press == 0
}

test "pressing all over a thick round sticks the 800 that missed, and none that peeled" {
  var game = fluffed(hung(patted(pats: 6)))
  game.advance(0.5)
  left = count_stuck(game)
  press_all_over(edit game)
  expect 0 < left < 1600 and count_stuck(game) == left + 800
  expect Report.on(game).stuck_percent < 100 and Report.on(game).seconds_to_press == 0
}

test "pressing can't save a round that has fallen" {
  var game = fluffed(hung(patted(pats: 3)))
  game.advance(1.0)
  expect count_stuck(game) == 0 and game.naan.sheet.bounds().top < 400.0
  expect Report.on(game).seconds_to_press == 0
  press_all_over(edit game)
  expect count_stuck(game) == 0 and game.take_cues().is_empty()
  expect verdict_in(game, 0.0) == :fallen
}

test "an edge that has drooped is stuck where it hangs, so it's no thinner afterward" {
  set_time_limit(120s)
  var game = fluffed(hung(patted()))
  game.advance(5.5)
  before = game.naan.dough.patches
  press_all_over(edit game)
  game.advance(1.0)
  for i, piece in game.naan.dough.patches { expect 100 * piece.area < 102 * before[i].area }
}
