// Guards against an unintended change in how dough moves or bakes. The other tests allow for small
// differences, but these figures notice any in patting, printing, flouring, swinging, the main
// button's slap, sagging, baking, or when the first patch peels.
//
// They were recorded from the game, so they show that it's unchanged, and not that it's right.
// Record them afresh only for a change that's meant to alter the bread.
import ../motion/sheet { tick_seconds }
import ./baker { floured, oven_of, patted, scribbled_to, slapped_by_button, swing_for }
import ./kitchen { Kitchen }
import ./naan { Naan }

// How long after the slap the first patch peels, and the bread's checksum at that moment.
data FirstPeel { ticks: Int, checksum: Int }

const whole_ball = FirstPeel { ticks: 6, checksum: 561_754_388 }
const even_round = FirstPeel { ticks: 1788, checksum: 1_449_182_145 }
const teardrop = FirstPeel { ticks: 1722, checksum: 1_536_069_020 }
const floured_round = FirstPeel { ticks: 768, checksum: 1_167_123_365 }
const taut_round = FirstPeel { ticks: 1824, checksum: 1_661_716_894 }

// Adds up where every point is, to a micrometer, and every patch's state.
fn checksum_of(naan: Naan) -> Int {
  var checksum = 0
  for point in naan.sheet.points {
    checksum += (point.x * 1000.0).to_int_clamped() + (point.y * 1000.0).to_int_clamped()
  }

  for piece in naan.dough.patches {
    checksum += piece.area + piece.water + piece.steam + piece.heat + piece.browning
  }

  checksum
}

fn hang_slap_and_peel(take game: Kitchen) -> FirstPeel {
  game.make(:lift)
  game.advance(1.5)
  game = slapped_by_button(game)
  var ticks = 0
  while not oven_of(game).stuck.has(false) {
    game.advance(tick_seconds)
    ticks += 1
  }

  FirstPeel { ticks, checksum: checksum_of(game.naan) }
}

fn swung_for_three_seconds(take game: Kitchen) -> Kitchen {
  game.make(:lift)
  swing_for(edit game, 3)
  game.make(:cancel)
  game
}

test "five breads move and bake exactly as recorded, until their first patch peels" {
  set_time_limit(180s)
  expect hang_slap_and_peel(Kitchen()) == whole_ball
  expect hang_slap_and_peel(patted()) == even_round
  expect hang_slap_and_peel(swung_for_three_seconds(patted())) == teardrop
  expect hang_slap_and_peel(floured(patted())) == floured_round
  expect hang_slap_and_peel(scribbled_to(313.5)) == taut_round
}
