import ./baker
import ./stage

test "each touch, slap and fall is announced once" {
  var game = Kitchen()
  baker.tap(edit game, :flour, stage.middle)
  baker.tap(edit game, :hand, Vector(5.0, 5.0))
  expect game.take_cues() == [:touch(:flour, stage.middle)]
  game = baker.slapped(game)
  game.advance(5.0)
  expect game.take_cues() == [:slap, :fall] and game.take_cues().is_empty()
}
