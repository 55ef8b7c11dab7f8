// What becomes of a bread on either side of the moment that it leaves the wall.
import ../motion/sheet { tick_seconds }
import ../rules/verdict { Tasting }
import ./baker { count_stuck, floured, patted, slapped_by_button, swung }
import ./kitchen { Kitchen }
import ./stage

// Bakes until no more than `left` patches are on the wall, and forgets the cues so far.
fn peeled(take game: Kitchen, left: Int = 0) -> Kitchen {
  while count_stuck(game) > left { game.advance(tick_seconds) }
  _ = game.take_cues()
  game
}

test "a bread that's taken out as it falls is lost, whether or not it's still in view" {
  set_time_limit(120s)
  (seconds, is_in_view) = each((0.0, true), (1.2, false))
  var game = peeled(slapped_by_button(swung(floured(patted(), bottom: 200))))
  game.advance(seconds)
  expect (game.naan.sheet.bounds().top < stage.height) == is_in_view and game.scene is :oven(_)

  game.make(:take_out)
  expect game.scene is :plate(:fallen, _) and Tasting.of(game.naan.dough).charred == 100
  game.advance(3.0)
  expect game.take_cues() == [:fall]
}

test "a bread whose top has peeled is judged as it is, while its bottom still holds" {
  set_time_limit(120s)
  var game = peeled(slapped_by_button(swung(floured(patted(), bottom: 200))), left: 1200)
  expect count_stuck(game) > 0
  dough = game.naan.dough

  game.make(:take_out)
  game.advance(3.0)
  expect game.scene is :plate(:classic, _) and game.naan.dough == dough
  expect game.take_cues().is_empty()
}

test "the seconds stop at the last patch, and a bread that's left alone falls all the way" {
  set_time_limit(120s)
  var game = slapped_by_button(swung(each(Kitchen(), floured(patted())))), ticks_held = 0
  while count_stuck(game) > 0 {
    game.advance(tick_seconds)
    ticks_held += 1
  }

  var depth = 0.0
  while game.scene is :oven(oven) {
    expect oven.seconds() == ticks_held / 60
    depth = game.naan.sheet.bounds().top
    game.advance(tick_seconds)
  }

  expect depth > stage.height and game.take_cues() == [:fall]
  expect game.scene is :plate(:fallen, _) and Tasting.of(game.naan.dough).charred == 100
}
