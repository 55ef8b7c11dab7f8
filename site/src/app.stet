import browser
import icons { Icon }
import site
import ./game
import ./second_press
import ./sounds
import ./views/gauges { Thickness }
import ./views/menu { Menu }
import ./views/panels { BenchPanel, OvenPanel, PlatePanel, SwingPanel }
import ./views/steps { NextButton, Steps }
import ./views/stage_view { Stage }

const config = site.Config { wasm: ["site/src/engine"] }

view Page() {
  <main
    class="dark"
    on.mount={second_press.guard(element)}
    on.pointerdown={second_press.note_page_press(event)}
  >
    <header>
      <h1>"Slap " <em>"the"</em> " Naan"</h1>
      <Steps/>
    </header>
    <Stage/>
    <aside>
      // The second half of a double click on "Put it back" lands here, and mustn't take the focus.
      <section class="panel" on.mousedown={if game.is_put_back { event.prevent_default() }}>
        match game.report.step {
          :pat => <BenchPanel/>
          :swing => <SwingPanel/>
          :bake => <OvenPanel/>
          :eat => <PlatePanel/>
        }
      </section>
      <NextButton/>
      <Thickness/>
      <footer>
        <button class="ghost small" on.click={game.start_over()}>
          <Icon name={icons.rotate_ccw}/>"New dough"
        </button>
        <Menu/>
        <button class="ghost small" aria-pressed={sounds.is_on} on.click={sounds.toggle()}>
          <Icon name={if sounds.is_on { icons.volume_2 } else { icons.volume_x }}/>"Sound"
        </button>
      </footer>
    </aside>
  </main>
}
