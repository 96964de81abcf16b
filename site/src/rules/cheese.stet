// A cheese that's fit to be a puzzle.
import ./bubble { Bubble, Hole, cut_height, holes_in, unmatched_count }
import ./piece { Cut, Face, Piece, SliceCount, fits, max_slices, notches }
import ./symmetry { sizes_stay, unmatched_count_stays }

// The two sides of every cut share at least this many holes.
pub const min_shared_holes = 5

// Any wrong face that's laid on a cut leaves at least this many of its holes plainly unmatched.
pub const min_unmatched_holes = 3

pub type Cheese { pub readonly slice_count: SliceCount, pub readonly bubbles: List<Bubble> }
  claim every bubble in @bubbles { is_between_the_ends(bubble, @slice_count) }
  claim every cut in 1..@slice_count { fixes_its_join(@bubbles, cut) }

// This is the only way to get a Cheese, so whatever proposes the bubbles needs no proof.
pub fn Cheese.checked(slice_count: SliceCount, take bubbles: List<Bubble>) -> Cheese? {
  if not bubbles.all(bubble => is_between_the_ends(bubble, slice_count)) { return none }
  for cut in 1..slice_count {
    if not check_cut(bubbles, cut) { return none }
  }

  Cheese { slice_count, bubbles }
}

pub fn Cheese.holes(self, face: Face) -> List<Hole> { holes_in(@bubbles, face) }

fn is_between_the_ends(bubble: Bubble, slice_count: SliceCount) -> Bool {
  bubble.radius < bubble.height and bubble.height + bubble.radius < cut_height(slice_count)
}

spec fn fixes_its_join(bubbles: [Bubble], cut: Cut) -> Bool {
  face = Face { cut }
  holes_in(bubbles, face).size >= min_shared_holes and every other: Face {
    other == face
      or unmatched_count(holes_in(bubbles, face), holes_in(bubbles, other)) >= min_unmatched_holes
  }
}

fn check_cut(bubbles: [Bubble], cut: Cut) -> Bool {
  claim result == fixes_its_join(bubbles, cut)

  face = Face { cut }
  holes = holes_in(bubbles, face)
  if holes.size < min_shared_holes { return false }
  for other in every_face() {
    if other != face and unmatched_count(holes, holes_in(bubbles, other)) < min_unmatched_holes {
      return false
    }
  }

  true
}

fn every_face() -> List<Face> {
  claim every face: Face { result.has(face) }

  var faces = List<Face>()
  for cut in 0..=max_slices {
    for turn in 0..notches {
      faces.push(Face { cut, turn, is_mirrored: false })
      faces.push(Face { cut, turn, is_mirrored: true })
    }
  }

  faces
}

// Whoever goes by the holes will be right. Where two slices fit, their holes are the same, and
// there are enough of them. Where they don't, and the lower one isn't showing its rind, it's plain
// to see. The numbers are written out, so that lowering the check's limits breaks the proof.
pub proof fn holes_tell_the_truth(cheese: Cheese, lower: Piece, upper: Piece) {
  require lower.slice < cheese.slice_count and upper.slice < cheese.slice_count

  spec below = cheese.holes(lower.top())
  spec above = cheese.holes(upper.underside())
  claim if fits(lower, upper) { below == above and below.size >= 5 }
  claim if not fits(lower, upper) and 0 < lower.top().cut < cheese.slice_count {
    unmatched_count(below, above) >= 3
  }

  // The check only tried the lower face lying as it was cut, so the pair is moved back to there.
  face = lower.top()
  other = upper.underside()
  unmatched_count_stays(cheese.bubbles, cheese.bubbles, face, other)
  sizes_stay(cheese.bubbles, face)
}

pub proof fn only_wax_has_no_holes(cheese: Cheese, face: Face) {
  claim cheese.holes(face).is_empty() == not (0 < face.cut < cheese.slice_count)

  sizes_stay(cheese.bubbles, face)
}
