// A pointer that has taken hold of the slice on the board, and is turning it like a dial.
import ./motion { shortest }
import ./rules/piece { notch_degrees }

// Near the middle, the smallest slip would spin the slice. This is a share of the board's width.
const dead_zone = 0.05

// `slack` is how many degrees the pointer has gone past the nearest notch.
pub type Grip { pub readonly pointer: Int, pub readonly slack: F64 = 0.0, bearing: F64? }

pub fn Grip.new(event: PointerEvent) -> Grip {
  Grip { pointer: event.id, bearing: bearing_of(event) }
}

// Returns the notches that this move turns the slice by.
pub fn Grip.follow(edit self, event: PointerEvent) -> Int {
  last = replace(edit @bearing, bearing_of(event))
  (some(from), some(to)) = (last, @bearing) else return 0
  degrees = @slack + shortest(to - from)
  steps = (degrees / F64(notch_degrees)).round()
  @slack = degrees - steps * F64(notch_degrees)
  steps.to_int() else 0
}

fn bearing_of(event: PointerEvent) -> F64? {
  (x, y) = (event.x - event.width / 2.0, event.y - event.height / 2.0)
  if x.hypot(y) <= dead_zone * event.width { none } else { y.atan2(x).to_degrees() }
}
