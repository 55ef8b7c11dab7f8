// The page's state, and the only ways to change it.
import ./kitchen/kitchen { Kitchen }
import ./kitchen/touches { Tool }
import ./motion/vector { Vector }

pub var kitchen = Kitchen()
pub var tool = Tool.hand
pub var shows_map = false

pub fn choose(choice: Tool) { @tool = choice }
pub fn show_map(is_shown: Bool) { @shows_map = is_shown }

pub fn advance(seconds: F64) { @kitchen.advance(seconds) }
pub fn press(place: Vector) { @kitchen.press(@tool, place) }
pub fn drag(place: Vector) { @kitchen.drag(place) }
pub fn release() { @kitchen.release() }
pub fn cancel() { @kitchen.cancel() }

pub fn start_over() {
  @kitchen = Kitchen()
  @tool = :hand
}
