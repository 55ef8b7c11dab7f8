// Where the bread has got to, and the button that takes it on.
import icons { Icon }
import ../game
import ../kitchen/report { Step }
import ../second_press

pub view Steps() {
  <ol class="steps">
    for step in Step.all {
      <li aria-current={if step == game.report.step { "step" } else { "false" }}>
        {step.label}
      </li>
    }
  </ol>
}

// It's one button throughout, so that it keeps the focus. The second half of a double click is
// ignored, since it would skip a step, and so is a quick second key.
pub view NextButton() {
  // A click comes when a press is let go, which may be after a landed bread's second is over.
  var is_press_early = false

  <button
    id="next"
    class="primary next"
    on.pointerdown={@is_press_early = game.report.has_just_landed}
    on.keydown={
      if not event.repeat { @is_press_early = game.report.has_just_landed }
      second_press.guard_key(event, not event.repeat)
    }
    on.keyup={second_press.guard_key(event, false)}
    on.click={
      has_worked = event.click_count <= 1 and not @is_press_early and game.go_on()
      is_by_key = event.click_count == 0
      if has_worked and is_by_key { second_press.make_keys_wait(event.time_stamp) }
      @is_press_early = false
    }
  >
    {game.report.step.way_on}
    <Icon name={icons.arrow_right}/>
  </button>
}
