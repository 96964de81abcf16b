// What a mouse or a finger does on the board: it picks up the top slice, turns it and flips it.
import ./grip { Grip }
import ./play

var grip: Grip? = none

// The degrees by which the pointer is holding the slice off its notch.
pub live slack = @grip?.slack else 0.0

// A browser reports a double click even if its second press was a drag.
var has_last_press_turned = false

// With nothing in hand, a finger gets no grip, since it may be about to scroll.
pub fn take_hold(event: PointerEvent) {
  if event.button != 0 or @grip is not none { return }
  @has_last_press_turned = false
  if play.held is not none or not event.touch { @grip = Grip(event) }
}

// With nothing in hand, a press picks up the slice that's showing, which is the top one. This waits
// for a mousedown, which a mouse sends at once, and a finger only once it has made a tap.
pub fn pick_up_top(event: PointerEvent) {
  if event.button == 0 and play.held is none { play.pick_up(play.below else return) }
}

pub fn drag(event: PointerEvent) {
  var moved = copy @grip else return
  if moved.pointer != event.id { return }
  steps = moved.follow(event)
  @grip = moved
  if steps == 0 { return }
  @has_last_press_turned = true
  play.make(:turn(steps))
}

pub fn let_go(event: PointerEvent) {
  if @grip?.pointer == event.id { @grip = none }
}

pub fn forget_grip() { @grip = none }

pub fn flip_unless_turned() {
  if not @has_last_press_turned { play.make(:flip) }
}
