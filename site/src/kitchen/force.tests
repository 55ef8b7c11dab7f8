// What a soft, a clean and a hard slap each do to a bread.
import ../rules/verdict { Tasting }
import ./baker { count_stuck, hung, oven_of, patted, slapped_by_button, swing_for, verdict_in }
import ./kitchen { Kitchen, let_go }
import ./report { Report }

fn after(take game: Kitchen, seconds: F64) -> Kitchen {
  game.advance(seconds)
  game
}

fn seconds_to_fall(take game: Kitchen) -> Int {
  while count_stuck(game) > 0 { game.advance(0.1) }
  oven_of(game).seconds()
}

test "the force says how many patches stick, and they're the ones nearest the middle" {
  set_time_limit(120s)
  round = hung(patted())
  cases = [(0, 1600, 66), (20, 2000, 83), (39, 2380, 99), (40, 2400, 100), (100, 2400, 100)]
  for (force, count, percent) in cases {
    game = let_go(round, force)
    expect count_stuck(game) == count and Report.on(game).stuck_percent == percent

    var furthest_stuck = 0.0, nearest_missed = 1000.0
    middle = game.naan.sheet.middle()
    for i, is_stuck in oven_of(game).stuck {
      distance = game.naan.sheet.patch(i).middle().distance_to(middle)
      if is_stuck {
        furthest_stuck = max(furthest_stuck, distance)
      } else {
        nearest_missed = min(nearest_missed, distance)
      }
    }

    expect furthest_stuck < nearest_missed + 0.001
  }
}

test "letting go slaps with the force shown, and the main button with 50 whatever is shown" {
  set_time_limit(120s)
  var game = hung(patted())
  for _ in 0..3 {
    swing_for(edit game, 1)
    by_button = slapped_by_button(game)
    var by_hand = copy game
    by_hand.make(:release)
    expect oven_of(by_hand) == oven_of(let_go(game, Report.on(game).force))
    expect oven_of(by_hand).slap.degrees == Report.on(game).degrees
    expect oven_of(by_button).slap.force == 50 and not oven_of(by_button).slap.was_let_go
    expect after(by_button, 0.2).naan == after(let_go(game, 50), 0.2).naan
  }
}

test "a round that's slapped with no force keeps a doughy rim, and falls seven seconds sooner" {
  set_time_limit(120s)
  round = hung(patted())
  soft = after(let_go(round, 0), 20.0)
  expect verdict_in(soft, 0.0) == :pillow and 22 <= Tasting.of(soft.naan.dough).doughy <= 28
  for i, piece in soft.naan.dough.patches {
    if oven_of(soft).stuck[i] { expect piece.browning >= 3000 }
  }

  expect seconds_to_fall(soft) == 25 and seconds_to_fall(let_go(round, 50)) == 32
}

test "a hard slap widens a round" {
  set_time_limit(120s)
  round = hung(patted())
  for (force, length) in [(0, 240.0), (60, 240.0), (80, 255.0), (100, 270.0)] {
    expect after(let_go(round, force), 1.0).naan.sheet.length().is_near(length, 4.0)
  }
}

test "a hard slap thins a thick round enough to cook it" {
  set_time_limit(120s)
  round = hung(patted(pats: 3))
  expect verdict_in(let_go(round, 50), 21.0) == :raw
  expect verdict_in(let_go(round, 100), 21.0) == :pillow
}

test "a hard slap spreads full-size dough no more than a clean one does" {
  set_time_limit(120s)
  taut = hung(baker.scribbled_to(313.5))
  expect after(let_go(taut, 100), 1.0).naan == after(let_go(taut, 50), 1.0).naan
}

test "a fluffed round at 20 seconds is as soft a pillow as a well slapped one at 14.5" {
  set_time_limit(120s)
  round = hung(patted())
  by_button = slapped_by_button(round)
  for (game, doughy) in [(after(let_go(round, 0), 20.0), 25), (after(by_button, 14.5), 27)] {
    expect Report.on(game).tasting.doughy == doughy and verdict_in(game, 0.0) == :pillow
  }
}
