// Where the bread has got to, and the button that takes it on.
import icons { Icon }
import ../game
import ../kitchen/report { Step }

pub view Steps() {
  <ol class="steps">
    for step in Step.all {
      <li aria-current={if step == game.report.step { "step" } else { "false" }}>
        {step.label}
      </li>
    }
  </ol>
}

// It's one button throughout, so that it keeps the focus. The second half of a double click is
// ignored, since it would skip a step.
pub view NextButton() {
  // A click comes when a press is let go, which may be after a landed bread's second is over.
  var is_press_early = false

  <button
    id="next"
    class="primary next"
    on.pointerdown={@is_press_early = game.report.has_just_landed}
    on.keydown={if not event.repeat { @is_press_early = game.report.has_just_landed }}
    on.click={
      if event.click_count <= 1 and not @is_press_early { game.go_on() }
      @is_press_early = false
    }
  >
    {game.report.step.way_on}
    <Icon name={icons.arrow_right}/>
  </button>
}
