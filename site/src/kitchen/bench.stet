// The first scene, in which the dough is patted, pulled and marked.
import ../motion/sheet { Forces, Pin, tick_seconds }
import ../motion/vector { Vector, ramp }
import ../rules/dough { has_relaxed, has_tightened }
import ./kitchen { Cue, Move }
import ./naan { Naan }
import ./pull { Pull }
import ./stage
import ./touches { Tool, is_on_old_print }

// A press this near to the dough counts as being on it.
const reach = 10.0

// A press becomes a pull once it has moved this far, and is otherwise a pat.
const pull_distance = 9.0

const mark_spacing = 20.0

// Time passes faster under the cloth, so that one rest relaxes the tightest dough.
const rest_ticks = 125
const ease_under_cloth = 8

// Relaxed dough keeps this much of a stretch each second.
const yield_rate = 1.0

type Gesture = idle | pressing(start: Vector) | pulling(Pull) | marking(tool: Tool, last: Vector)

pub type Bench { gesture: Gesture = :idle, rest_ticks_left: Int = 0, pub cues: List<Cue> = [] }

pub fn Bench.new() -> Bench { Bench {} }

pub fn Bench.make(edit self, edit naan: Naan, move: Move) {
  if @rest_ticks_left > 0 { return }
  if move is :rest { @rest_ticks_left = rest_ticks }
  match move {
    :press(tool, place) => @press(edit naan, tool, place)
    :drag(place) => @drag(edit naan, place)
    :release => @release(edit naan)
    else => @cancel()
  }
}

fn Bench.press(edit self, edit naan: Naan, tool: Tool, place: Vector) {
  if tool != :hand { return @mark(edit naan, tool, place) }
  @gesture = if naan.sheet.distance_to(place) < reach { :pressing(place) } else { :idle }
}

fn Bench.mark(edit self, edit naan: Naan, tool: Tool, place: Vector) {
  if naan.sheet.distance_to(place) < 0.8 * tool.radius { @touch(edit naan, tool, place) }
  @gesture = :marking(tool, place)
}

fn Bench.touch(edit self, edit naan: Naan, tool: Tool, place: Vector) {
  // A fingertip is heard only when it presses an old print, or a new one at the nearest patch.
  claim if tool == :fingertip and @cues.size != old @cues.size {
    (is_on_old_print(old naan, place) or naan.prints.has((old naan.sheet).nearest_patch(place)))
      and has_tightened(old naan.dough, naan.dough)
  }

  // Every touch is heard once, except a fingertip's on taut dough, which does nothing at all.
  claim if tool == :fingertip and old naan.is_taut() {
    identical(@cues, old @cues) and identical(naan, old naan)
  } else {
    identical(@cues, old @cues + [Cue.touch(tool, place)])
  }

  if touches.touch(edit naan, tool, place) { @cues.push(:touch(tool, place)) }
}

fn Bench.drag(edit self, edit naan: Naan, place: Vector) {
  if @gesture is :pressing(start) and start.distance_to(place) > pull_distance {
    @gesture = :pulling(Pull(naan.sheet, start))
  }

  if edit @gesture is :pulling(held) { held.goal = stage.inside(place, 10.0) }

  // Marks are evenly spaced, however few of the pointer's moves are reported.
  while @gesture is :marking(tool, last) and last.distance_to(place) >= mark_spacing {
    @mark(edit naan, tool, last + (place - last).limited_to(mark_spacing))
  }
}

fn Bench.release(edit self, edit naan: Naan) {
  if @gesture is :pressing(place) { @touch(edit naan, :hand, place) }
  @cancel()
}

fn Bench.cancel(edit self) { @gesture = :idle }

// How far the cloth has been drawn over the dough, from 0 to 1.
pub fn Bench.cloth(self) -> F64 {
  ramp(F64(min(@rest_ticks_left, rest_ticks - @rest_ticks_left)), 0.0, 25.0)
}

pub fn Bench.tick(edit self, edit naan: Naan) {
  // Dough tightens for as long as it's pulled, and otherwise relaxes.
  claim if old @gesture is :pulling(_) {
    has_tightened(old naan.dough, naan.dough)
  } else {
    has_relaxed(old naan.dough, naan.dough)
  }

  var yielded = yield_rate * naan.slackness() * tick_seconds, pins = List<Pin>()
  if edit @gesture is :pulling(held) {
    yielded *= naan.room_to_grow()
    held.tick(naan.sheet, yielded)
    pins = held.pins()
    naan.dough.work(2)
  } else {
    naan.drift_to_middle()
    naan.dough.rest(if @rest_ticks_left > 0 { ease_under_cloth } else { 1 })
    @rest_ticks_left = max(@rest_ticks_left - 1, 0)
  }

  naan.tick(Forces { pins, drag: 9.0 })
  naan.sheet.give(yielded)
}
