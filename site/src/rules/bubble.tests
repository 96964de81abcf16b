import ./piece { Piece }

const sample = Bubble { angle: 40, distance: 600, height: 330, radius: 150 }

test "a bubble's holes grow and then shrink through the cuts" {
  sizes = [1, 2, 3, 4].map(cut => sample.hole_in(Face { cut })?.radius_squared)

  // Cut 2 is 90 below the middle, and cut 3 is 30 above it.
  expect sizes == [none, some(120 * 120), some(21_600), none]
}

test "a bubble that only touches a cut leaves no hole" {
  expect Bubble { ..sample, radius: 90 }.hole_in(Face { cut: 2 }) is none
}

test "turning a slice carries its holes clockwise" {
  top = Piece { slice: 1 }.turned(2).top()
  expect holes_in([sample], top) == [Hole { angle: 70, distance: 600, radius_squared: 14_400 }]
}

test "flipping a slice brings up its underside, mirrored from top to bottom" (piece: Piece) {
  tall = Bubble { angle: 40, distance: 600, height: 700, radius: 900 }
  before = tall.hole_in(piece.underside()) else panic("the bubble crosses every cut")
  expect tall.hole_in(piece.flipped().top()) == Hole { ..before, angle: (360 - before.angle) % 360 }
}

test "holes look alike only if their places and their sizes are close" {
  hole = Hole { angle: 358, distance: 500, radius_squared: 10_000 }
  expect hole.looks_like(Hole { angle: 3, distance: 540, radius_squared: 14_000 })
  expect not hole.looks_like(Hole { ..hole, angle: 13 })
  expect not hole.looks_like(Hole { ..hole, distance: 560 })
  expect not hole.looks_like(Hole { ..hole, radius_squared: 16_000 })
  expect not hole.looks_like(Hole { ..hole, radius_squared: 6000 })
}
