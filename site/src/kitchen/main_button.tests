// A slap by the main button is the one that every bread had before slaps had a force.
import ../motion/sheet { tick_seconds }
import ./baker { floured, oven_of, patted, scribbled_to, swing_for }
import ./kitchen { Kitchen }

fn swung(take game: Kitchen) -> Kitchen {
  game.make(:lift)
  swing_for(edit game, 3)
  game.make(:cancel)
  game
}

// Hangs the dough, slaps it on and bakes it until a patch peels. Returns how many ticks that took,
// and a checksum of where every point was, to a micrometer, and of every patch's state.
fn first_peel(take game: Kitchen) -> (Int, Int) {
  game.make(:lift)
  game.advance(1.5)
  game.make(:slap)
  var ticks = 0, checksum = 0
  while not oven_of(game).stuck.has(false) {
    game.advance(tick_seconds)
    ticks += 1
  }

  for point in game.naan.sheet.points {
    checksum += (point.x * 1000.0).to_int_clamped() + (point.y * 1000.0).to_int_clamped()
  }

  for piece in game.naan.dough.patches {
    checksum += piece.area + piece.water + piece.steam + piece.heat + piece.browning
  }

  (ticks, checksum)
}

// These figures come from the game as it was then.
test "the main button's bread moves and bakes as it always has, until its first patch peels" {
  set_time_limit(180s)
  expect first_peel(Kitchen()) == (6, 561_754_388)
  expect first_peel(patted()) == (1788, 1_449_182_145)
  expect first_peel(swung(patted())) == (1722, 1_536_069_020)
  expect first_peel(floured(patted())) == (768, 1_167_123_365)
  expect first_peel(scribbled_to(313.5)) == (1824, 1_661_716_894)
}
