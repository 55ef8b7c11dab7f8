// Puts a whole frame together.
import browser
import ../crust/picture { Picture }
import ../kitchen/kitchen { Cue }
import ../kitchen/report { Report, Step }
import ../kitchen/touches { Tool }
import ../motion/vector { Vector }
import ./board
import ./bread
import ./cloth
import ./hand
import ./pen { Pen, can_draw, is_wiped, lay, new_layer, pen_for, stroke, trace_circle }
import ./puffs { Puffs }
import ./tandoor
import ./thali

// Holds whatever is too slow to make again for every frame.
pub type Painter {
  pen: Pen,
  spare: Pen,
  board: Pen,
  wall: Pen,
  coals: Pen,
  thali: Pen,
  puffs: Puffs = Puffs(),
  step: Step = :pat,
  seconds: F64 = 0.0,
}

pub fn Painter.new(pen: Pen) -> Painter {
  Painter {
    pen,
    spare: new_layer(),
    board: board.backdrop(),
    wall: tandoor.backdrop(),
    coals: tandoor.coals(),
    thali: thali.backdrop(),
  }
}

// Sets everything up afresh after a graphics reset. The browser hands its canvases back one at a
// time, so this looks at each of them, and may have to do it again.
pub fn Painter.recover(edit self) {
  pens = [@pen, @spare, @board, @wall, @coals, @thali]
  if pens.any(is_wiped) and can_draw(@pen) {
    self = Painter {
      ..Painter(pen_for(@pen.canvas)),
      puffs: @puffs,
      step: @step,
      seconds: @seconds,
    }
  }
}

pub fn Painter.advance(edit self, report: Report, picture: Picture, cues: [Cue], seconds: F64) {
  if report.step != @step { @puffs = Puffs() }
  @step = report.step
  @seconds += seconds
  @puffs.drift(seconds)
  for cue in cues { @puffs.answer(cue, picture.outline) }
  if report.step is :bake | :eat { @puffs.steam(picture.outline, seconds) }
}

pub fn Painter.paint(self, report: Report, picture: Picture) {
  match report.step {
    :pat => lay(@pen, @board)
    :swing | :bake => lay(@pen, @wall)
    :eat => lay(@pen, @thali)
  }

  bread.draw(@pen, @spare, picture)
  @puffs.draw(@pen)
  if report.cloth > 0.0 { cloth.draw(@pen, report.cloth) }
  if report.pinch is some(pinch) { hand.draw(@pen, pinch) }
  if report.step is :swing | :bake {
    lay(@pen, @coals)
    tandoor.draw_fire(@pen, @seconds)
  }
}

// Rings the dough that a press would touch, in two colors so that it shows on anything.
pub fn Painter.show_reach(self, tool: Tool, place: Vector) {
  trace_circle(@pen, place, tool.radius * 0.85)
  stroke(@pen, 1.8, "rgb(60 30 10 / 0.25)")
  stroke(@pen, 0.7, "rgb(255 250 235 / 0.8)")
}
