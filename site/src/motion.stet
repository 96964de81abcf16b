// How the slice on the board moves from one position to the next.
import ./rules/piece { Piece, notch_degrees }

// What can be seen of a pile in hand, which is like one thick slice. A single slice is both ends.
pub data Handful { lowest: Piece, highest: Piece }

pub fn Handful.flipped(self) -> Handful {
  Handful { lowest: @highest.flipped(), highest: @lowest.flipped() }
}

fn Handful.is_same_but_for_turn(self, other: Handful) -> Bool {
  @lowest == Piece { ..other.lowest, turn: @lowest.turn }
}

// What the board should show, once everything has come to rest. `slack` is the degrees by which a
// pointer is holding the slice off its notch.
pub data Scene { below: Piece? = none, held: Handful? = none, slack: F64 = 0.0 }

// `swing` is the degrees that the held slice still has to turn. `flip` and `drop` run from 1 down
// to 0, as it goes over and as it's lowered on to the board.
pub data Motion { scene: Scene, swing: F64 = 0.0, flip: F64 = 0.0, drop: F64 = 0.0 }

const flip_seconds = 0.32
const drop_seconds = 0.16
const swing_seconds = 0.045

pub fn Motion.has_reached(self, scene: Scene) -> Bool { self == Motion { scene } }

pub fn Motion.advance(edit self, scene: Scene, seconds: F64) {
  if scene != @scene { @head_for(scene) }
  @flip = max(0.0, @flip - seconds / flip_seconds)
  @drop = max(0.0, @drop - seconds / drop_seconds)
  @swing = if @swing.abs() < 0.1 { 0.0 } else { @swing * (-seconds / swing_seconds).exp() }
}

fn Motion.head_for(edit self, scene: Scene) {
  self = match (@scene.held, scene.held) {
    (_, none) => Motion { scene }
    (some(was), some(now)) if now.is_same_but_for_turn(was.flipped()) => {
      Motion { scene, flip: 1.0 - @flip }
    }
    (some(was), some(now)) if now.is_same_but_for_turn(was) => {
      turned = F64((now.lowest.turn - was.lowest.turn) * notch_degrees) + scene.slack - @scene.slack
      Motion { ..self, scene, swing: shortest(@swing - turned) }
    }
    else => Motion { scene, drop: 1.0 }
  }
}

// The same angle, between -180 and 180 degrees.
pub fn shortest(degrees: F64) -> F64 { (degrees + 180.0).floor_mod(360.0) - 180.0 }
