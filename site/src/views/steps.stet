// Where the bread has got to, and the button that takes it on.
import icons { Icon }
import ../game
import ../kitchen/report { Step }
import ../presses/main_button

pub view Steps() {
  <ol class="steps">
    for step in Step.all {
      <li aria-current={if step == game.report.step { "step" } else { "false" }}>
        {step.label}
      </li>
    }
  </ol>
}

// It's one button throughout, so that it keeps the focus.
pub view MainButton() {
  <button
    id="next"
    class="primary next"
    on.pointerdown={main_button.begin_press()}
    on.keydown={main_button.key_down(event)}
    on.keyup={main_button.key_up(event)}
    on.click={main_button.click(event)}
  >
    {game.report.step.way_on}
    <Icon name={icons.arrow_right}/>
  </button>
}
