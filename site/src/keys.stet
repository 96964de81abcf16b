// The keyboard's way to play.
import widgets/shortcuts { Command }
import ./lamp { look_around }
import ./play

// How far a key moves the cheese under the lamp.
const degrees_a_press = 15.0

pub type Shortcut =
  | previous
  | next
  | turn_left
  | turn_right
  | flip
  | lay_down
  | put_back
  | set_aside
  | turn_over
  | tip_forward
  | tip_back
  | hint
  | undo
  | redo

pub const commands: List<Command<Shortcut>> = [
  Command { id: :next, label: "Pick up the next slice", keys: "down" },
  Command { id: :previous, label: "Pick up the one before", keys: "up" },
  Command { id: :turn_left, label: "Turn left", keys: "left" },
  Command { id: :turn_right, label: "Turn right", keys: "right" },
  Command { id: :flip, label: "Flip", keys: "f" },
  Command { id: :lay_down, label: "Stack it", keys: "s" },
  Command { id: :put_back, label: "Put it back", keys: "b" },
  Command { id: :set_aside, label: "Set aside", keys: "a" },
  Command { id: :turn_over, label: "Turn the stack over", keys: "o" },
  Command { id: :tip_forward, label: "Tip the lit cheese forward", keys: "shift+down" },
  Command { id: :tip_back, label: "Tip it back", keys: "shift+up" },
  Command { id: :hint, label: "Hint", keys: "h" },
  Command { id: :undo, label: "Undo", keys: "mod+z" },
  Command { id: :redo, label: "Redo", keys: "mod+shift+z" },
]

var listener = shortcuts.Listener()

pub fn press(event: KeyEvent) {
  match @listener.press(event, commands) else return {
    :previous => pick_along(-1)
    :next => pick_along(1)
    :turn_left => turn(-1)
    :turn_right => turn(1)
    :flip => play.make(:flip)
    :lay_down => play.make(:lay_down)
    :put_back => play.make(:put_back)
    :set_aside => if not event.repeat { play.make(:set_aside) }
    :turn_over => play.make(:turn_over)
    :tip_forward => look_around(0.0, degrees_a_press)
    :tip_back => look_around(0.0, -degrees_a_press)
    :hint => if not event.repeat { play.make(:hint) }
    :undo => play.make(:undo)
    :redo => play.make(:redo)
  }
}

// Under the lamp nothing is in hand, so it's the whole cheese that turns.
fn turn(steps: Int) {
  if play.is_lit { look_around(F64(steps) * degrees_a_press, 0.0) } else { play.make(:turn(steps)) }
}

// Goes round the slices and piles on the grass, or once there are none, down the stack.
fn pick_along(direction: Int) {
  on_grass = List
    .filled_by(play.arrangement.slice_count(), spot => spot)
    .filter(spot => not play.arrangement.lying_at(spot).is_empty())
  spots = if on_grass.is_empty() { play.arrangement.stacked.reversed() } else { on_grass }
  from = spots.find_where(spot => play.in_hand.has(spot)) else if direction > 0 { -1 } else { 0 }
  play.pick_up(spots[(from + direction).floor_mod(spots.size)])
}
