test "a slice that's turned past the last notch swings the short way" {
  var motion = Motion { scene: Scene { held: Piece { slice: 0, turn: 23 } } }
  motion.advance(Scene { held: Piece { slice: 0, turn: 0 } }, 0.0)
  expect motion.swing == -15.0
}

test "whatever changes, the board comes to rest on it within a second" (from: Piece?, to: Piece?) {
  var motion = Motion { scene: Scene { held: from } }
  scene = Scene { held: to }
  for _ in 0..60 { motion.advance(scene, 1.0 / 60.0) }
  expect motion.has_reached(scene)
}
