// Takes the bench's place once every slice is stacked, and shows what's inside the cheese.
import browser
import icons { Icon }
import ./controls { SetAside }
import ./paint/camera { Camera }
import ./paint/glass { glass_width, paint_glass }
import ./paint/pen { fresh_pen }
import ./play
import ./rules/bubble { slice_thickness }
import ./screen { FrameTimer, prefers_stillness }

const degrees_a_second = 14.0
const degrees_a_pixel = 0.4

// The cheese is solid for a moment, and then it clears.
const solid_seconds = 0.5
const clearing_seconds = 1.2

var camera = Camera {}

// Turns the near side of the cheese to the right, and tips its top forward, by these degrees.
pub fn look_around(right: F64, forward: F64) { @camera = @camera.moved(-right, forward) }

pub view Lamp() {
  var seconds = 0.0
  var is_dragged = false

  live stack = play.arrangement.stack()
  live wrong_count = play.wrong_spots.size

  fn animate(canvas: HTMLCanvasElement) {
    @camera = Camera { focus: F64(play.cheese.slice_count * slice_thickness) / 2.0 }
    var timer = FrameTimer {}
    loop {
      if prefers_stillness() { @seconds = solid_seconds + clearing_seconds }
      clarity = ((@seconds - solid_seconds) / clearing_seconds).clamp(0.0, 1.0)
      pen = fresh_pen(canvas, glass_width(@stack.size)) else return
      paint_glass(pen, play.cheese, play.label.level, @stack, @camera, clarity)

      passed = timer.advance(await Window.next_frame())
      @seconds += passed
      if not @is_dragged and not prefers_stillness() {
        @camera = @camera.moved(passed * degrees_a_second, 0.0)
      }
    }
  }

  <section class="bench" aria-label="The lamp">
    <div class="caption" role="status">
      if @wrong_count == 0 {
        <h2>"The cheese is whole again!"</h2>
        <p>"All {play.cheese.bubbles.size} bubbles are round. Drag to look around."</p>
      } else {
        <h2>"{@wrong_count.with_noun("join is", "joins are")} wrong"</h2>
        <p>"Red bubbles are sheared, at a wrong join or at an end with no wax."</p>
      }
    </div>
    <div class="stage">
      <canvas
        class="holding"
        width="1200"
        height="1200"
        role="img"
        aria-label="The cheese, with a light shining through it"
        on.mount={await animate(element)}
        on.pointerdown={@is_dragged = event.button == 0}
        on.pointermove={
          if @is_dragged {
            look_around(event.dx * degrees_a_pixel, event.dy * degrees_a_pixel)
          }
        }
        on.pointerup={@is_dragged = false}
        on.pointercancel={@is_dragged = false}
      ></canvas>
    </div>
    <div class="controls">
      <SetAside/>
      if play.wrong_spots.first() is some(spot) {
        <button class="primary" on.click={play.pick_up(spot)}>
          <Icon name={icons.wrench}/>"Mend it"
        </button>
      }
    </div>
  </section>
}
