// The board's picture, which follows the game with a short animation.
import browser
import ./motion { Handful, Motion, Scene }
import ./paint/board { board_width, paint_board }
import ./paint/pen { fresh_pen, keep_painted }
import ./play
import ./pointer
import ./rules/arrangement { Spot }
import ./screen { prefers_stillness }

live scene = Scene {
  below: play.piece_at(play.below),
  held: ends_of(play.in_hand),
  slack: pointer.slack,
}

fn ends_of(spots: [Spot]) -> Handful? {
  Handful { lowest: try play.piece_at(spots.first()), highest: try play.piece_at(spots.last()) }
}

pub view Board() {
  <div class="stage">
    <canvas
      width="1200"
      height="1200"
      role="img"
      aria-label="The board"
      class.inviting={@scene.below is not none}
      class.holding={@scene.held is not none}
      on.mount={await show(element)}
      on.pointerdown={pointer.take_hold(event)}
      on.mousedown={pointer.pick_up_top(event)}
      on.pointermove={pointer.drag(event)}
      on.pointerup={pointer.let_go(event)}
      on.pointercancel={pointer.let_go(event)}
      on.dblclick={pointer.flip_unless_turned()}
    ></canvas>
  </div>
}

fn show(canvas: HTMLCanvasElement) {
  // A grip on an earlier board would never hear that it was let go.
  pointer.forget_grip()

  // The board gets no frames while it's at rest, so a graphics reset would leave it blank.
  keep_painted(canvas, () => paint(canvas, Motion { scene: @scene }))
  await animate(canvas)
}

// Each time that the scene changes, this paints every frame until the picture has reached it.
fn animate(canvas: HTMLCanvasElement) {
  var motion = Motion { scene: @scene }
  var last_frame = 0.0
  loop {
    was_still = motion.has_reached(@scene)
    await until not motion.has_reached(@scene)
    now = await Window.next_frame()
    motion.advance(@scene, if was_still { 1.0 / 60.0 } else { (now - last_frame) / 1000.0 })
    last_frame = now
    if prefers_stillness() { motion = Motion { scene: @scene } }
    paint(canvas, motion)
  }
}

fn paint(canvas: HTMLCanvasElement, motion: Motion) {
  paint_board(fresh_pen(canvas, board_width) else return, play.cheese, play.label.level, motion)
}
