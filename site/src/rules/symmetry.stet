// Lemmas that say that two faces match no better and no worse when they're turned or flipped
// together. They let a cheese be checked with each cut lying just one way.
import ./bubble { Angle, Bubble, degrees_apart, holes_in, seen_angle, unmatched_count }
import ./piece { Face, notches }

// How `other` lies, once both faces have been moved so that `face` lies as it was cut.
pub fn relative(other: Face, face: Face) -> Face {
  ahead = if face.is_mirrored { face.turn - other.turn } else { other.turn - face.turn }
  Face {
    cut: other.cut,
    turn: (ahead + notches) % notches,
    is_mirrored: other.is_mirrored != face.is_mirrored,
  }
}

pub proof fn sizes_stay(bubbles: [Bubble], face: Face) {
  claim holes_in(bubbles, face).size == holes_in(bubbles, Face { cut: face.cut }).size

  if bubbles.size > 0 { sizes_stay(bubbles[..bubbles.size - 1], face) }
}

// It's an induction on `some_bubbles`, which callers give as all of the bubbles.
pub proof fn unmatched_count_stays(
  some_bubbles: [Bubble],
  bubbles: [Bubble],
  face: Face,
  other: Face,
) {
  claim unmatched_count(holes_in(some_bubbles, face), holes_in(bubbles, other)) == unmatched_count(
    holes_in(some_bubbles, Face { cut: face.cut }),
    holes_in(bubbles, relative(other, face)),
  )

  if some_bubbles.size > 0 {
    last = some_bubbles.size - 1
    unmatched_count_stays(some_bubbles[..last], bubbles, face, other)
    matches_move_together(some_bubbles[last], bubbles, face, other)
  }
}

spec fn has_match(bubble: Bubble, face: Face, bubbles: [Bubble], other: Face) -> Bool {
  hole = bubble.hole_in(face) else return false
  hole.has_match(holes_in(bubbles, other))
}

proof fn matches_move_together(bubble: Bubble, bubbles: [Bubble], face: Face, other: Face) {
  claim has_match(bubble, face, bubbles, other)
    == has_match(bubble, Face { cut: face.cut }, bubbles, relative(other, face))

  if bubbles.size > 0 {
    last = bubbles.size - 1
    matches_move_together(bubble, bubbles[..last], face, other)
    angles_move_together(bubble.angle, bubbles[last].angle, face, other)
  }
}

proof fn angles_move_together(a: Angle, b: Angle, face: Face, other: Face) {
  claim degrees_apart(seen_angle(a, face), seen_angle(b, other))
    == degrees_apart(a, seen_angle(b, relative(other, face)))
}
