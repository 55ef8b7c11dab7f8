// The page's state. Handlers leave their moves here, and each frame plays them.
import ./engine { Engine }
import ./kitchen/kitchen { Move }
import ./kitchen/report { first_report }
import ./kitchen/touches { Tool }
import ./sounds

pub var report = first_report
pub var tool = Tool.hand
pub var shows_map = false
pub var is_buttered = false

// True from a press of "Put it back" until the bread next leaves the oven.
pub var is_back_on_wall = false

var waiting_moves: List<Move> = []

pub fn choose(choice: Tool) { @tool = choice }
pub fn show_map(is_shown: Bool) { @shows_map = is_shown }
pub fn butter(is_wanted: Bool) { @is_buttered = is_wanted }

pub fn make(move: Move) {
  @waiting_moves.push(move)
  sounds.wake()
}

// Takes the bread on to its next step.
pub fn go_on() {
  match @report.step {
    :pat => make(:lift)
    :swing => make(:slap)
    :bake => make(:take_out)
    :eat => if is_on_its_way_back() { make(:take_out) } else { start_over() }
  }
}

// The report is a frame behind, so it may show a bread on the plate after it has been put back.
fn is_on_its_way_back() -> Bool { @waiting_moves.any(move => move is :put_back) }

pub fn put_back() {
  make(:put_back)
  @is_back_on_wall = true
  @is_buttered = false
}

pub fn start_over() {
  make(:start_over)
  @tool = :hand
  @is_buttered = false
}

pub fn play_frame(edit engine: Engine, seconds: F64) {
  @report = engine.play(@waiting_moves, seconds)
  @waiting_moves.clear()
  if @report.step != :bake { @is_back_on_wall = false }
}
