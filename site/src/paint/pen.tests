import ../helpers { expected_holes, mild }
import ../rules/maker
import ../rules/piece { Face }

// The proofs stop at a hole's angle, and this is where that becomes a place in a picture.
test "a hole is drawn where plane geometry puts it, at every turn and either way up" {
  cheese = maker.make(mild)
  for turn in 0..24 {
    for is_mirrored in [false, true] {
      drawn = cheese.holes(Face { cut: 2, turn, is_mirrored }).map(hole => Circle.of(hole))
      expected = expected_holes(mild, 2, turn: turn, is_mirrored: is_mirrored)
      expect drawn.size == 9 and expected.size == 9
      for at, circle in drawn {
        expect (circle.x - expected[at].x).hypot(circle.y - expected[at].y) < 0.001
        expect circle.radius.is_near(expected[at].radius, 0.001)
      }
    }
  }
}
