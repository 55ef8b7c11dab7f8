// The page's state. Handlers leave their moves here, and each frame plays them.
import ./engine { Engine }
import ./kitchen/kitchen { Move }
import ./kitchen/report { first_report }
import ./kitchen/touches { Tool }
import ./sounds

pub var report = first_report
pub var tool = Tool.hand
pub var shows_map = false
pub var is_buttered = false

// True from a press of "Put it back" until the bread next leaves the oven.
pub var is_put_back = false

var waiting_moves: List<Move> = []

pub fn choose(choice: Tool) { @tool = choice }
pub fn show_map(is_shown: Bool) { @shows_map = is_shown }
pub fn butter(is_wanted: Bool) { @is_buttered = is_wanted }

pub fn make(move: Move) {
  @waiting_moves.push(move)
  sounds.wake()
}

// Returns false if it's too soon to go on.
pub fn go_on() -> Bool {
  match @report.step {
    :pat => make(:lift)
    :swing => make(:slap)
    :bake => make(:take_out)
    // The report is a frame behind, so the bread may already be on its way back.
    :eat if @is_put_back => make(:take_out)
    // A press that was meant for "Take it out" mustn't throw the verdict away.
    :eat if @report.has_just_landed => return false
    :eat => start_over()
  }

  true
}

pub fn put_back() {
  make(:put_back)
  @is_put_back = true
  @is_buttered = false
}

pub fn start_over() {
  make(:start_over)
  @tool = :hand
  @is_buttered = false
}

pub fn play_frame(edit engine: Engine, seconds: F64) {
  @report = engine.play(@waiting_moves, seconds)
  @waiting_moves.clear()
  if @report.step != :bake { @is_put_back = false }
}
