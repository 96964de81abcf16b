// The middle of the page: the board with the held slice on it, and the buttons that move the slice.
import browser
import icons { Icon }
import ./grip { Grip }
import ./motion { Handful, Motion, Scene }
import ./names { letter, name_of }
import ./paint/board { board_width, paint_board }
import ./paint/pen { fresh_pen, keep_painted }
import ./paint/slice { is_rind }
import ./play
import ./rules/arrangement { Spot }
import ./rules/bubble { unmatched_count }
import ./rules/piece { Piece }
import ./screen { prefers_stillness }

var grip: Grip? = none

// A browser reports a double click even if its second press was a drag.
var has_last_press_turned = false

live scene = Scene {
  below: piece_at(play.below),
  held: ends_of(play.in_hand),
  slack: (@grip?.slack else 0.0),
}

fn piece_at(spot: Spot?) -> Piece? { play.arrangement.pieces[try spot] }

fn ends_of(spots: [Spot]) -> Handful? {
  Handful { lowest: try piece_at(spots.first()), highest: try piece_at(spots.last()) }
}

live heading = match (play.held, play.below) {
  (some(_), some(below)) => "{name_of(play.in_hand)} over slice {letter(below)}"
  (some(_), none) => "{name_of(play.in_hand)} on the board"
  (none, some(top)) => "Slice {letter(top)} is on top"
  (none, none) => "Pick up a slice"
}

live advice = match (@scene.held, @scene.below) {
  (none, none) => "Any slice can go first. The easiest start is an end, with its wax down."
  (some(_), none) => "This one goes at the bottom. Flip it if you like, so that holes face up."
  (_, some(below)) if is_rind(play.cheese, below.top()) => describe_wax()
  (none, some(_)) => "Look for a slice with the same holes, a little larger or smaller."
  (some(held), some(below)) => describe_join(below, held.lowest)
}

// Turning the stack over helps only while nothing is stacked on the wax.
fn describe_wax() -> Text {
  if play.is_held_stacked and play.below is some(end) {
    "Nothing fits on wax. Slice {letter(end)} belongs on top, or wax down at the bottom."
  } else {
    "Nothing fits on wax. Flip that slice, or turn the stack over."
  }
}

fn describe_join(below: Piece, held: Piece) -> Text {
  underside = play.cheese.holes(held.underside())
  if underside.is_empty() { return "Its underside is wax. Flip it over." }
  if not play.label.level.has_lights {
    return "Each dark ring should fit a blue hole. Drag to turn it, flip it, or try another."
  }

  holes = play.cheese.holes(below.top())
  met = holes.size - unmatched_count(holes, underside)
  if met == holes.size {
    "All {met} holes meet. It fits!"
  } else {
    "{met} of {holes.size} holes meet. Drag to turn it, flip it, or try another."
  }
}

// With nothing in hand, a finger gets no grip, since it may be about to scroll.
fn take_hold(event: PointerEvent) {
  if event.button != 0 or @grip is not none { return }
  @has_last_press_turned = false
  if play.held is not none or not event.touch { @grip = Grip(event) }
}

// With nothing in hand, a press picks up the slice that's showing, which is the top one. This waits
// for a mousedown, which a mouse sends at once, and a finger only once it has made a tap.
fn pick_up_top(event: PointerEvent) {
  if event.button == 0 and play.held is none { play.pick_up(play.below else return) }
}

fn drag(event: PointerEvent) {
  var moved = copy @grip else return
  if moved.pointer != event.id { return }
  steps = moved.follow(event)
  @grip = moved
  if steps == 0 { return }
  @has_last_press_turned = true
  play.make(:turn(steps))
}

fn let_go(event: PointerEvent) {
  if @grip?.pointer == event.id { @grip = none }
}

fn animate(canvas: HTMLCanvasElement) {
  // A grip on an earlier board would never hear that it was let go.
  @grip = none
  keep_painted(canvas, () => paint(canvas, Motion { scene: @scene }))
  var motion = Motion { scene: @scene }
  var last_frame = 0.0
  loop {
    was_still = motion.has_reached(@scene)
    await until not motion.has_reached(@scene)
    now = await Window.next_frame()
    motion.advance(@scene, if was_still { 1.0 / 60.0 } else { (now - last_frame) / 1000.0 })
    last_frame = now
    if prefers_stillness() { motion = Motion { scene: @scene } }
    paint(canvas, motion)
  }
}

fn paint(canvas: HTMLCanvasElement, motion: Motion) {
  paint_board(fresh_pen(canvas, board_width) else return, play.cheese, play.label.level, motion)
}

pub view Bench() {
  <section class="bench" aria-label="The board">
    <div class="caption" role="status">
      <h2 class.long={play.in_hand.size > 6}>{@heading}</h2>
      <p>
        match play.last_hint {
          some(:start(end)) => "Slice {letter(end)} is an end, so it can go first."
          some(
            :join(upper, lower)
          ) => "Slice {letter(upper)} goes on slice {letter(lower)}, like this."
          none => "{@advice}"
        }
      </p>
    </div>
    <div class="stage">
      <canvas
        width="1200"
        height="1200"
        role="img"
        aria-label="The board"
        class.inviting={@scene.below is not none}
        class.holding={@scene.held is not none}
        on.mount={await animate(element)}
        on.pointerdown={take_hold(event)}
        on.mousedown={pick_up_top(event)}
        on.pointermove={drag(event)}
        on.pointerup={let_go(event)}
        on.pointercancel={let_go(event)}
        on.dblclick={if not @has_last_press_turned { play.make(:flip) }}
      ></canvas>
    </div>
    <Legend/>
    <Controls/>
  </section>
}

view Legend() {
  <ul class="legend" class.unneeded={play.held is none or play.below is none}>
    <li><i class="below"></i>"Holes below"</li>
    <li><i class="underside"></i>"Its underside"</li>
    <li><i class="top"></i>"Its top"</li>
  </ul>
}

view Controls() {
  live is_empty_handed = play.held is none

  <div class="controls">
    <button
      class="icon"
      aria-label="Turn left"
      data-tip="Turn left"
      data-tip-keys="←"
      disabled={@is_empty_handed}
      on.click={play.make(:turn(-1))}
    >
      <Icon name={icons.rotate_ccw}/>
    </button>
    <button
      class="icon"
      aria-label="Turn right"
      data-tip="Turn right"
      data-tip-keys="→"
      disabled={@is_empty_handed}
      on.click={play.make(:turn(1))}
    >
      <Icon name={icons.rotate_cw}/>
    </button>
    <button disabled={@is_empty_handed} on.click={play.make(:flip)}>
      <Icon name={icons.flip_horizontal_2}/>"Flip"
    </button>
    <button class="two-words" disabled={@is_empty_handed} on.click={play.make(:put_back)}>
      if play.is_held_stacked { "Take off" } else { "Put back" }
    </button>
    <SetAside/>
    <button class="primary" disabled={@is_empty_handed} on.click={play.make(:lay_down)}>
      if play.is_held_stacked { "Done" } else { "Stack it" }
    </button>
  </div>
}

pub view SetAside() {
  <button
    class="two-words"
    disabled={not play.can_make(:set_aside)}
    on.click={play.make(:set_aside)}
  >
    "Set aside"
  </button>
}
