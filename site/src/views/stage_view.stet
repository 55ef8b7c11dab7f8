import browser
import ../controls
import ../engine { Engine }
import ../game
import ../paint/pen { pen_for }
import ../paint/scene { Painter }
import ../sounds
import ./advice
import ./menu

// A hidden tab gets no frames, and the bread shouldn't burn while nobody is looking.
const longest_frame_ms = 250.0

// True from a slap until the bread next leaves the oven. The picture jolts as it turns true.
var is_jolted = false

fn animate(canvas: HTMLCanvasElement) {
  var engine = Engine(), painter = Painter(pen_for(canvas))
  var last_frame = await Window.next_frame()
  loop {
    now = await Window.next_frame()
    seconds = if menu.is_open { 0.0 } else { min(now - last_frame, longest_frame_ms) / 1000.0 }
    last_frame = now
    controls.follow_arrows(seconds)
    game.play_frame(edit engine, seconds)
    present(edit engine, edit painter, seconds)
  }
}

fn present(edit engine: Engine, edit painter: Painter, seconds: F64) {
  cues = engine.take_cues()
  for cue in cues { sounds.play(cue) }
  if game.report.step == :bake { sounds.crackle(seconds) }
  @is_jolted = game.report.step == :bake and (@is_jolted or cues.any(cue => cue is :slap))

  picture = engine.picture(game.shows_map, game.is_buttered)
  painter.advance(game.report, picture, cues, seconds)
  painter.recover()
  painter.paint(game.report, picture)
  place = controls.hand else return
  if game.report.step == :pat { painter.show_reach(game.tool, place) }
  if game.report.seconds_to_press > 0 { painter.show_reach(:hand, place) }
}

pub fn save_picture() {
  canvas = document.element("canvas#stage")
  png = await canvas.blob("image/png") else panic("the browser couldn't make a picture")
  Files.download(File([png], "naan.png"))
}

pub view Stage() {
  <div class="stage" class.jolted={@is_jolted} data-step={game.report.step.name}>
    <canvas
      id="stage"
      width="960"
      height="800"
      tabindex="0"
      role="application"
      aria-label="The naan. The arrow keys move your hand, and Space presses."
      on.mount={await animate(element)}
      on.pointerdown={controls.pointer_down(event)}
      on.pointermove={controls.pointer_move(event)}
      on.pointerup={controls.pointer_up(event)}
      on.pointercancel={controls.pointer_cancel(event)}
      on.pointerleave={controls.pointer_leave()}
      on.keydown={controls.key_down(event)}
      on.keyup={controls.key_up(event)}
      on.blur={controls.drop_everything()}
    ></canvas>
    <p class="advice" class.silent={game.report.step == :eat} role="status">
      {advice.about(game.report, game.tool)}
    </p>
  </div>
}
