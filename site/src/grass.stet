// The slices that are lying on the grass.
import browser
import ./paint/pen { fresh_pen }
import ./paint/slice { paint_slice, rind }
import ./play
import ./rules/arrangement { Spot }
import ./rules/piece { Piece }

pub view Grass() {
  <section class="grass" aria-label="On the grass">
    <ul class.crowded={play.arrangement.slice_count() > 8}>
      for spot, piece in play.arrangement.pieces key spot {
        <li>
          if not play.arrangement.stacked.has(spot) {
            <LooseSlice spot={spot} piece={piece}/>
          }
        </li>
      }
    </ul>
  </section>
}

view LooseSlice(spot: Spot, piece: Piece) {
  <button
    class="plain"
    aria-label="Slice {play.letter(spot)}"
    aria-pressed={play.held == spot}
    on.click={play.pick_up(spot)}
  >
    <canvas key={piece} width="360" height="360" on.mount={paint(element, piece)}></canvas>
    <span class="letter">{play.letter(spot)}</span>
  </button>
}

fn paint(canvas: HTMLCanvasElement, piece: Piece) {
  pen = fresh_pen(canvas, 2.0 * rind.radius + 10.0) else return
  paint_slice(pen, play.cheese, play.label.level, piece)
}
