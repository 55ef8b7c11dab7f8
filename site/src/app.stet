import icons { Icon }
import site
import ./game
import ./views/gauges { Thickness }
import ./views/panels { BenchPanel }
import ./views/stage_view { Stage }

const config = site.Config { wasm: ["site/src/engine"] }

view Page() {
  <main class="dark">
    <header>
      <h1>"Slap " <em>"the"</em> " Naan"</h1>
    </header>
    <Stage/>
    <aside>
      <section class="panel"><BenchPanel/></section>
      <Thickness/>
      <footer>
        <button class="ghost small" on.click={game.start_over()}>
          <Icon name={icons.rotate_ccw}/>"New dough"
        </button>
      </footer>
    </aside>
  </main>
}
