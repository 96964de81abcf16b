fn alone(piece: Piece) -> Handful { Handful { lowest: piece, highest: piece } }

test "a slice that's turned past the last notch swings the short way" {
  var motion = Motion { scene: Scene { held: alone(Piece { slice: 0, turn: 23 }) } }
  motion.advance(Scene { held: alone(Piece { slice: 0, turn: 0 }) }, 0.0)
  expect motion.swing == -15.0
}

test "whatever changes, the board comes to rest on it within a second" (
  from: Handful?,
  to: Handful?,
) {
  var motion = Motion { scene: Scene { held: from } }
  scene = Scene { held: to }
  for _ in 0..60 { motion.advance(scene, 1.0 / 60.0) }
  expect motion.has_reached(scene)
}

test "a pile that's flipped goes over, though another slice is now at its bottom" {
  pile = Handful { lowest: Piece { slice: 1, turn: 3 }, highest: Piece { slice: 4 } }
  var motion = Motion { scene: Scene { held: pile } }
  motion.advance(Scene { held: pile.flipped() }, 0.0)
  expect motion.flip == 1.0 and motion.drop == 0.0
}
