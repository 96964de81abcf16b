// The stack seen from the side, where its slices can be chosen and dragged into another order.
import browser
import icons { Icon }
import extra/sortable { Sortable }
import ./names { letter }
import ./paint/pen { fresh_pen, keep_painted }
import ./paint/slab { curve_height, paint_slab }
import ./paint/slice { rind }
import ./play
import ./rules/arrangement { Spot }
import ./rules/piece { Piece }

// A slice's picture, in pixels and in the cheese's own units. Its slab has to fill it.
const picture_width = 420
const picture_height = 160
const units_across = 2.0 * rind.radius + 10.0
const units_down = units_across * F64(picture_height) / F64(picture_width)
const squash = 0.28
const depth = 190.0

expect (2.0 * curve_height(squash) + depth).is_near(units_down, 0.02 * units_down)

// The pictures overlap, and a press passes through a rounded corner. So their corners are rounded
// to the slab's outline, by this share of their height, and a press goes to the slice that shows.
const corner_percent = (100.0 * curve_height(squash) / units_down).round()

pub view Stack() {
  live top_first = play.arrangement.stacked.reversed()

  <section class="panel" aria-label="The stack">
    <header>
      <h2>"The stack"</h2>
      <p>"{@top_first.size} of {play.arrangement.slice_count()}"</p>
    </header>
    <div
      class="slabs"
      style.--slices={play.arrangement.slice_count()}
      style.--stacked={@top_first.size}
    >
      for _ in @top_first.size..play.arrangement.slice_count() { <div class="missing"></div> }
      <Sortable
        items={@top_first}
        id={spot => spot}
        name={spot => "slice {letter(spot)}"}
        label="Slices, from the top down"
        on.move={play.make(:reorder(value.id, Size(@top_first.size - 1 - value.to.index)))}
      >
        view row(spot) { <StackedSlice spot={spot}/> }
      </Sortable>
      <div class="plate"></div>
    </div>
    <div class="buttons">
      <button disabled={@top_first.is_empty()} on.click={play.make(:turn_over)}>
        <Icon name={icons.arrow_down_up}/>"Turn the stack over"
      </button>
      <button disabled={not play.current.can_start_again()} on.click={play.make(:start_again)}>
        "Start again"
      </button>
    </div>
  </section>
}

view StackedSlice(spot: Spot) {
  piece = play.arrangement.pieces.get(spot) else return
  place = play.arrangement.stacked.find(spot) else return

  <button
    class="plain slab"
    aria-label="Slice {letter(spot)}"
    aria-pressed={play.held == spot}
    on.click={choose(spot)}
  >
    <canvas
      key={piece}
      width={picture_width}
      height={picture_height}
      style.border-radius="50% / {corner_percent}%"
      style.z-index={place + 1}
      on.mount={keep_painted(element, () => paint(element, piece))}
    ></canvas>
    <span class="letter">{letter(spot)}</span>
    if play.marked_spots.has(spot) {
      <span
        class="fault"
        role="img"
        aria-label="Slice {letter(spot)} doesn't fit the one below"
      ></span>
    }
  </button>
}

// On an upright phone the board is further up the page, out of sight.
fn choose(spot: Spot) {
  play.pick_up(spot)
  Window.scroll("html", 0, 0)
}

fn paint(canvas: HTMLCanvasElement, piece: Piece) {
  pen = fresh_pen(canvas, units_across) else return
  pen.translate(0, -depth / 2.0)
  paint_slab(pen, play.cheese, play.label.level, piece, squash, depth)
}
