// The slices and piles that are lying on the grass.
import browser
import ./names { letter, name_of }
import ./paint/pen { fresh_pen, keep_painted }
import ./paint/slice { paint_slice, rind, wax_of }
import ./play
import ./rules/arrangement { Spot }
import ./rules/piece { Piece }

pub view Grass() {
  <section class="grass" aria-label="On the grass">
    <ul class.crowded={play.arrangement.slice_count() > 8}>
      for spot in 0..play.arrangement.slice_count() {
        <li><Lying spot={spot}/></li>
      }
    </ul>
  </section>
}

view Lying(spot: Spot) {
  spots = play.arrangement.lying_at(spot)
  top = play.arrangement.pieces.get(spots.last() else return) else return
  is_marked = play.current.marks_pile(spot)

  <button
    class="plain"
    class.thick={spots.size > 1}
    style.--wax={wax_of(play.label.level).dark}
    aria-label={name_of(spots)}
    aria-describedby={if is_marked { "fault-{spot}" } else { none }}
    aria-pressed={play.in_hand.has(spot)}
    on.click={play.pick_up(spot)}
  >
    <canvas
      key={top}
      width="360"
      height="360"
      on.mount={keep_painted(element, () => paint(element, top))}
    ></canvas>
    if spots.size > 1 {
      <span class="count">"×{spots.size}"</span>
    } else {
      <span class="letter">{letter(spot)}</span>
    }
    if is_marked {
      <span id="fault-{spot}" class="fault" role="img" aria-label="This pile has a wrong join">
        "!"
      </span>
    }
  </button>
}

fn paint(canvas: HTMLCanvasElement, piece: Piece) {
  pen = fresh_pen(canvas, 2.0 * rind.radius + 10.0) else return
  paint_slice(pen, play.cheese, play.label.level, piece)
}
