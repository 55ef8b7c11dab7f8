// How hard a bread is slapped on the wall, and what comes of that.

pub type Force = Int where 0 <= it <= 100

pub const button_force: Force = 50

// How a bread met the wall. `degrees` is the wall's heat where its middle landed.
pub data Slap { force: Force, degrees: Int, was_let_go: Bool }

pub table Band | label: Str | least: Int {
  soft         | "Soft"     | 0
  clean        | "Clean"    | 40
  hard         | "Hard"     | 61
}

pub fn band_of(force: Force) -> Band {
  claim (result is :soft) == (force < 40) and (result is :hard) == (force > 60)

  if force >= Band.hard.least { return :hard }
  if force >= Band.clean.least { :clean } else { :soft }
}

// In thousandths.
pub fn widening(force: Force) -> Int {
  // It's 3% up to a force of 60, and then rises evenly to 15% at 100.
  claim if force <= 60 { result == 30 } else { 40 * (result - 30) == (150 - 30) * (force - 60) }

  30 + 3 * max(force - 60, 0)
}

// Returns which patches stick, given how far each is from the bread's middle.
pub fn sticks(distances: [Int], force: Force) -> List<Bool> {
  require distances.size == 2400
  claim result.size == 2400
  claim result.count(is_stuck => is_stuck) == if force < 40 { 1600 + 20 * force } else { 2400 }

  // No patch misses while one that's further out sticks.
  claim every i, is_stuck in result {
    every j, is_other_stuck in result {
      if is_stuck and not is_other_stuck { distances[i] <= distances[j] }
    }
  }

  outward = List.filled_by(distances.size, i => i).sorted_by(i => distances[i])
  var stuck = List.filled(distances.size, false)
  for rank in 0..min(1600 + 20 * force, outward.size) {
    invariant every at, i in outward { stuck[i] == (at < rank) }

    stuck[outward[rank]] = true
  }

  stuck
}

expect [0, 39, 40, 60, 61, 100].map(force => band_of(force).name)
  == ["soft", "soft", "clean", "clean", "hard", "hard"]

expect widening(0) == 30 and widening(60) == 30 and widening(80) == 90 and widening(100) == 150

test "a soft slap sticks the nearest patches, and no more than its number even if they tie" {
  inward = List.filled_by(2400, i => 2400 - i)
  expect sticks(inward, 1) == List.filled(780, false) + List.filled(1620, true)
  expect sticks(List.filled(2400, 7), 1).count(is_stuck => is_stuck) == 1620
}
