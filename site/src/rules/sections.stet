// Holes are true cross sections, however a slice is lying.
//
// These lemmas say what a knife and a pair of hands do to a real slice, and don't use the formula
// that places a hole. A slice can only get to where it lies by being cut, flipped and turned, so
// between them they leave each hole just one place to be.
import ./bubble { Bubble, Hole, holes_in, slice_thickness }
import ./cheese { Cheese }
import ./piece { Face, Piece, SliceId }

// Straight from the knife, a face has one hole for each bubble that crosses it, and no others.
pub proof fn a_cut_shows_its_bubbles(cheese: Cheese, slice: SliceId) {
  claim are_sections(
    cheese.holes(Piece { slice }.underside()),
    cheese.bubbles,
    slice * slice_thickness,
  )
  claim are_sections(
    cheese.holes(Piece { slice }.top()),
    cheese.bubbles,
    (slice + 1) * slice_thickness,
  )
}

// Each notch carries the holes of both faces 15 degrees clockwise.
pub proof fn holes_turn_with_their_slice(cheese: Cheese, piece: Piece, steps: Int) {
  spec after = piece.turned(steps)
  claim are_turned(cheese.holes(piece.top()), cheese.holes(after.top()), 15 * steps)
  claim are_turned(cheese.holes(piece.underside()), cheese.holes(after.underside()), 15 * steps)

  each_hole_turns(cheese.bubbles, piece.top(), after.top(), steps)
  each_hole_turns(cheese.bubbles, piece.underside(), after.underside(), steps)
}

// A flip swaps the faces, and swings them over the line from nine o'clock to three.
pub proof fn holes_flip_with_their_slice(cheese: Cheese, piece: Piece) {
  spec after = piece.flipped()
  claim are_mirrored(cheese.holes(piece.top()), cheese.holes(after.underside()))
  claim are_mirrored(cheese.holes(piece.underside()), cheese.holes(after.top()))

  each_hole_flips(cheese.bubbles, piece.top(), after.underside())
  each_hole_flips(cheese.bubbles, piece.underside(), after.top())
}

pub proof fn there_is_no_other_way_to_lie(piece: Piece) {
  spec as_cut = Piece { slice: piece.slice }
  claim piece == as_cut.turned(piece.turn) or piece == as_cut.flipped().turned(piece.turn)
}

spec fn are_sections(holes: [Hole], bubbles: [Bubble], height: Int) -> Bool {
  crossing = bubbles.filter(bubble => (height - bubble.height).abs() < bubble.radius)
  holes.size == crossing.size and every at, bubble in crossing {
    rise = height - bubble.height
    holes[at].angle == bubble.angle
      and holes[at].distance == bubble.distance
      and holes[at].radius_squared + rise * rise == bubble.radius * bubble.radius
  }
}

spec fn are_turned(before: [Hole], after: [Hole], degrees: Int) -> Bool {
  after.size == before.size and every at, hole in before {
    after[at] == Hole { ..hole, angle: after[at].angle }
      and (hole.angle + degrees - after[at].angle) % 360 == 0
  }
}

// What was some way clockwise of three o'clock is as far anticlockwise of it.
spec fn are_mirrored(before: [Hole], after: [Hole]) -> Bool {
  after.size == before.size and every at, hole in before {
    after[at] == Hole { ..hole, angle: after[at].angle }
      and (hole.angle + after[at].angle) % 360 == 0
  }
}

proof fn each_hole_turns(bubbles: [Bubble], before: Face, after: Face, steps: Int) {
  require after == Face { ..before, turn: after.turn }
    and (before.turn + steps - after.turn) % 24 == 0
  claim are_turned(holes_in(bubbles, before), holes_in(bubbles, after), 15 * steps)

  if bubbles.size > 0 {
    each_hole_turns(bubbles[..bubbles.size - 1], before, after, steps)
  }
}

proof fn each_hole_flips(bubbles: [Bubble], before: Face, after: Face) {
  require after.cut == before.cut and after.is_mirrored != before.is_mirrored
  require (before.turn + after.turn) % 24 == 0
  claim are_mirrored(holes_in(bubbles, before), holes_in(bubbles, after))

  if bubbles.size > 0 { each_hole_flips(bubbles[..bubbles.size - 1], before, after) }
}
