// Where the bread has got to, and the button that takes it on.
import icons { Icon }
import ../game
import ../kitchen/report { Step }

pub view Steps() {
  <ol class="steps">
    for step in Step.all {
      <li aria-current={if step == game.report.step { "step" } else { "false" }}>
        {step.label}
      </li>
    }
  </ol>
}

// It's one button throughout, so that it keeps the focus. The second half of a double click is
// ignored, since it would skip a step.
pub view NextButton() {
  <button class="primary next" on.click={if event.click_count <= 1 { game.go_on() }}>
    {game.report.step.way_on}
    <Icon name={icons.arrow_right}/>
  </button>
}
