// Puts a whole frame together.
import browser
import ../kitchen/kitchen { Kitchen }
import ../kitchen/touches { Tool }
import ../motion/vector { Vector }
import ./board
import ./bread { Easel }
import ./grain { Grain }
import ./pen { Pen, lay, stroke, trace_circle }
import ./shading { Look }

// Holds whatever is too slow to make again for every frame.
pub type Painter { pen: Pen, easel: Easel, look: Look, board: Pen }

pub fn Painter.new(pen: Pen) -> Painter {
  Painter { pen, easel: Easel(), look: Look { grain: Grain() }, board: board.backdrop() }
}

pub fn Painter.paint(edit self, kitchen: Kitchen, shows_map: Bool) {
  @look.shows_map = shows_map
  lay(@pen, @board)
  @easel.paint(@pen, kitchen.naan, @look)
}

// Rings the dough that a press would touch, in two colors so that it shows on anything.
pub fn Painter.show_reach(self, tool: Tool, place: Vector) {
  trace_circle(@pen, place, tool.radius * 0.85)
  stroke(@pen, 1.8, "rgb(60 30 10 / 0.25)")
  stroke(@pen, 0.7, "rgb(255 250 235 / 0.8)")
}
