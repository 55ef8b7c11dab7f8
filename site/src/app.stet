import browser
import icons { Icon }
import site
import ./game
import ./presses/behind_menu
import ./presses/put_back
import ./sounds
import ./views/gauges { Thickness }
import ./views/menu { Menu }
import ./views/panels { BenchPanel, OvenPanel, PlatePanel, SwingPanel }
import ./views/steps { MainButton, Steps }
import ./views/stage_view { Stage }

const config = site.Config { wasm: ["site/src/engine"] }

view Page() {
  <main
    class="dark"
    on.mount={behind_menu.keep_second_halves_off(element)}
    on.pointerdown={behind_menu.note_page_press(event)}
  >
    <header>
      <h1>"Slap " <em>"the"</em> " Naan"</h1>
      <Steps/>
    </header>
    <Stage/>
    <aside>
      <section class="panel" on.mousedown={put_back.keep_focus_on_main_button(event)}>
        match game.report.step {
          :pat => <BenchPanel/>
          :swing => <SwingPanel/>
          :bake => <OvenPanel/>
          :eat => <PlatePanel/>
        }
      </section>
      <MainButton/>
      <Thickness/>
      <footer>
        <button class="ghost small" on.click={game.start_over()}>
          <Icon name={icons.rotate_ccw}/>"New dough"
        </button>
        <Menu/>
        <button class="ghost small" aria-pressed={sounds.is_on} on.click={sounds.toggle()}>
          <Icon name={if sounds.is_on { icons.volume_2 } else { icons.volume_x }}/>"Sound"
        </button>
      </footer>
    </aside>
  </main>
}
