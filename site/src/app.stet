import browser
import ./kitchen/naan { Naan }
import ./paint/board
import ./paint/bread { Easel }
import ./paint/grain { Grain }
import ./paint/pen { lay, pen_for }
import ./paint/shading { Look }

fn paint(canvas: HTMLCanvasElement) {
  pen = pen_for(canvas)
  lay(pen, board.backdrop())
  Easel().paint(pen, Naan(), Look { grain: Grain() })
}

view Page() {
  <main>
    <canvas role="img" aria-label="A ball of dough" on.mount={paint(element)}></canvas>
  </main>
}
