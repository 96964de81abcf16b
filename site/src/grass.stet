// The slices that are lying on the grass.
import browser
import ./paint/pen { fresh_pen }
import ./paint/slice { paint_slice, rind }
import ./play
import ./rules/piece { Piece }

pub view Grass() {
  <section class="grass" aria-label="On the grass">
    <ul>
      for spot, piece in play.arrangement.pieces key spot {
        <li>
          <canvas key={piece} width="320" height="320" on.mount={paint(element, piece)}></canvas>
          <span class="letter">{play.letter(spot)}</span>
        </li>
      }
    </ul>
  </section>
}

fn paint(canvas: HTMLCanvasElement, piece: Piece) {
  pen = fresh_pen(canvas, 2.0 * rind.radius + 10.0) else return
  paint_slice(pen, play.cheese, play.label.level, piece)
}
