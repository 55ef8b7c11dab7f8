// The controls for each scene.
import icons { Icon }
import ../game
import ../kitchen/touches { Tool }
import ../presses/put_back
import ../rules/slap { band_of }
import ./gauges { Doneness, ForceMeter, Meter }
import ./stage_view { save_picture }
import ./verdicts

fn icon_of(tool: Tool) -> icons.Drawing {
  match tool {
    :hand => icons.hand
    :fingertip => icons.pointer
    :water => icons.droplets
    :flour => icons.wheat
  }
}

table how_to_use(tool: Tool) -> Str {
  :hand      => "Tap to pat, or drag to pull. A quick pull springs back, and a slow one stays."
  :fingertip => "Press in a pattern, or write your initial. Each print bakes flat and dark."
  :water     => "Wet dough grips the wall harder, blisters for longer and browns later."
  :flour     => "Floured dough is too dry to blister, and has a poor grip on the wall."
}

pub view BenchPanel() {
  <h2>"Pat it out"</h2>
  <div class="tools" role="group" aria-label="Tool">
    for tool in Tool.all {
      <button aria-pressed={tool == game.tool} on.click={game.choose(tool)}>
        <Icon name={icon_of(tool)}/>
        {tool.label}
      </button>
    }
  </div>
  <p class="how">{how_to_use(game.tool)}</p>
  <div class="beside">
    <Meter label="Tightness" percent={game.report.tightness_percent}/>
    <button class="small" on.click={game.make(:rest)}>"Rest it"</button>
  </div>
}

pub view SwingPanel() {
  <h2>"Swing it: {game.report.length_cm} cm long"</h2>
  <ForceMeter/>
  <p class="figure">"Wall's heat where it will land" <b>"{game.report.degrees} °C"</b></p>
  <p class="how">
    "Drag from side to side for force, and up or down to aim. Let go to slap it. "
    "Soft leaves the edges loose, hard thins it, and clean at 410 °C or more can earn a baker's pride. "
    "The button always slaps with 50."
  </p>
  <Meter label="Tightness" percent={game.report.tightness_percent}/>
}

pub view OvenPanel() {
  <h2>"{game.report.seconds_baked} s on the wall"</h2>
  <p class="how">
    "It needs about twenty seconds, and loses its grip as it dries. "
    "Edges that missed stay pale, unless you press them on in the first six."
  </p>
  <Doneness/>
  <Meter label="On the wall" percent={game.report.stuck_percent}/>
  <Meter label="Grip in use" percent={game.report.strain_percent}/>
}

pub view PlatePanel() {
  served = game.report.verdict else return
  slapped = game.report.slap else return

  <h2>{verdicts.title(served)}</h2>
  <p class="how">{verdicts.remark(served)}</p>
  <Doneness/>
  <p class="figure">
    "Slap" <b>"Force {slapped.force}, {band_of(slapped.force).name}, {slapped.degrees} °C"</b>
  </p>
  <div class="beside serving">
    <label>
      <input
        type="checkbox"
        role="switch"
        checked={game.is_buttered}
        on.change={game.butter(checked)}
      />
      "Garlic butter"
    </label>
    <button class="small" on.click={await save_picture()}>"Save a picture"</button>
    if served != :fallen {
      <button class="small" on.click={put_back.click()}>"Put it back"</button>
    }
  </div>
}
