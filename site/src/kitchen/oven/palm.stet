// Pressing on the dough that missed the wall.
part of oven

// Dough that missed the wall can be pressed on for this long.
const pressing_seconds = 6

// The seconds that are left in which to press it on, or 0 if no press could stick anything.
pub fn Oven.seconds_to_press(self) -> Int {
  spec could_stick = @seconds() < 6 and @stuck.has(true) and @missed.has(true)
  claim result == if could_stick { 6 - @seconds() } else { 0 }

  if @has_fallen() or not @missed.has(true) { return 0 }
  max(pressing_seconds - @seconds(), 0)
}

// Whether a move brings the palm over a patch. A drag covers all the way from where it last was.
spec fn passes_over(move: Move, palm: Vector?, bread: Sheet, index: Int) -> Bool {
  match move {
    :press(_, place) => is_under_palm(bread, index, place, place)
    :drag(place) => palm is some(last) and is_under_palm(bread, index, last, place)
    else => false
  }
}

// What a move may do to the wall. In the first six seconds, and unless the bread has fallen, it
// sticks the missed patches that the palm passes over. Every other patch stays as it was.
pub spec fn sticks_by_palm(before: Oven, after: Oven, bread: Sheet, move: Move) -> Bool {
  is_in_time = before.seconds() < 6 and before.stuck.has(true)
  after.ticks == before.ticks
    and after.seconds() == before.seconds()
    and every i, was_missed in before.missed {
      is_pressed_on = is_in_time and was_missed and passes_over(move, before.palm, bread, i)
      after.stuck[i] == (before.stuck[i] or is_pressed_on)
        and after.missed[i] == (was_missed and not is_pressed_on)
    }
}

// Returns whether the move stuck anything. It's always the palm, whichever tool was chosen.
pub fn Oven.make(edit self, bread: Sheet, move: Move) -> Bool {
  claim sticks_by_palm(old self, self, bread, move)
  claim result == (@stuck != old @stuck)

  last = @palm.take()
  match move {
    :press(_, place) => @press(bread, place, place)
    :drag(place) => last is some(from) and @press(bread, from, place)
    else => false
  }
}

fn Oven.press(edit self, bread: Sheet, from: Vector, to: Vector) -> Bool {
  @palm = to
  if @seconds_to_press() == 0 { return false }
  pressed = List.filled_by(@missed.size, i => @missed[i] and is_under_palm(bread, i, from, to))

  // Dough sticks where it hangs. Drawing it back to where it would have landed would thin it.
  for point, hold in holds_of(@stuck) {
    if hold == 0.0 { @anchors[point] = bread.points[point] }
  }

  @stuck = List.filled_by(pressed.size, i => @stuck[i] or pressed[i])
  @missed = List.filled_by(pressed.size, i => @missed[i] and not pressed[i])
  pressed.has(true)
}

fn is_under_palm(bread: Sheet, index: Int, from: Vector, to: Vector) -> Bool {
  bread.patch(index).middle().distance_to_line(from, to) < Tool.hand.radius
}

pub spec fn is_same_but_for_palm(before: Oven, after: Oven) -> Bool {
  identical(after, Oven { ..before, palm: none })
}

// Ends a press, so that no later drag sweeps the bread from where the palm was left.
pub fn Oven.lift_palm(edit self) { @palm = none }
