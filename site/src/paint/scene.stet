// Puts a whole frame together.
import browser
import ../crust/picture { Picture }
import ../kitchen/touches { Tool }
import ../motion/vector { Vector }
import ./board
import ./bread
import ./pen { Pen, lay, new_layer, stroke, trace_circle }

// Holds whatever is too slow to make again for every frame.
pub type Painter { pen: Pen, spare: Pen, board: Pen }

pub fn Painter.new(pen: Pen) -> Painter {
  Painter { pen, spare: new_layer(), board: board.backdrop() }
}

pub fn Painter.paint(self, picture: Picture) {
  lay(@pen, @board)
  bread.draw(@pen, @spare, picture)
}

// Rings the dough that a press would touch, in two colors so that it shows on anything.
pub fn Painter.show_reach(self, tool: Tool, place: Vector) {
  trace_circle(@pen, place, tool.radius * 0.85)
  stroke(@pen, 1.8, "rgb(60 30 10 / 0.25)")
  stroke(@pen, 0.7, "rgb(255 250 235 / 0.8)")
}
