// What's inside a stack: its bubbles, which are whole where the slices fit and sheared where they
// don't.
import ./arrangement { Arrangement }
import ./bubble { Angle, Bubble, Distance, Hole, Radius, seen_angle, slice_thickness }
import ./cheese { Cheese, only_wax_has_no_holes }
import ./piece {
  Piece, fits, fitting_slices_run_on, is_upright, is_upside_down, max_slices, wrong_joins,
}

const tallest = max_slices * slice_thickness
type Middle = Int where -tallest <= it <= 2 * tallest

// As much of a bubble as lies between two heights of the stack. `middle` is the height of the whole
// bubble's middle, which needn't be between them.
pub data Part {
  angle: Angle,
  distance: Distance,
  radius: Radius,
  middle: Middle,
  bottom: Int,
  top: Int,
}

pub fn Part.is_sheared_below(self) -> Bool { @bottom > @middle - @radius }
pub fn Part.is_sheared_above(self) -> Bool { @top < @middle + @radius }
pub fn Part.is_sheared(self) -> Bool { @is_sheared_below() or @is_sheared_above() }

// The slices between two wrong joins are one block of the real cheese, so they're cut out together.
pub fn parts_of(cheese: Cheese, stack: [Piece]) -> List<Part> {
  require stack.size <= max_slices
  claim never panics
  claim terminates

  // Behind every hole there's a bubble, which is sheared off at that face if the stack is broken
  // there, and otherwise carries on through it. No bubble is sheared anywhere else.
  claim every place in 0..stack.size { fills_both_faces(result, cheese, stack, place) }
  claim every part in result { is_sheared_only_at_breaks(part, stack) }
  claim if is_the_cheese(stack, cheese) { are_round(result, cheese.bubbles) }

  var parts = List<Part>()
  if stack.is_empty() { return parts }

  var start = 0
  ends = wrong_joins(stack) + [stack.size]
  for at, end in ends {
    invariant start == if at == 0 { 0 } else { ends[at - 1] }
    invariant every place in 0..start { fills_both_faces(parts, cheese, stack, place) }

    parts.append(parts_of_block(cheese, stack, start, end))
    start = end
  }

  parts
}

fn parts_of_block(cheese: Cheese, stack: [Piece], start: Int, end: Int) -> List<Part> {
  proved require is_a_block(stack, start, end)
  claim every place in start..end { fills_both_faces(result, cheese, stack, place) }
  claim every part in result { is_sheared_only_at_breaks(part, stack) }
  claim if is_the_cheese(stack, cheese) { are_round(result, cheese.bubbles) }

  prove every place in start..end {
    every bubble in cheese.bubbles { fills_its_holes(bubble, stack, start, end, place) }
  } by {
    a_part_fills_its_holes(bubble, stack, start, end, place)
  }

  cheese.bubbles.filter_map(bubble => part_in_block(bubble, stack[start], start, end))
}

// The block fills the places from `start` up to `end`, and `lowest` is its bottom slice.
fn part_in_block(bubble: Bubble, lowest: Piece, start: Int, end: Int) -> Part? {
  face = lowest.underside()
  above_cut = bubble.height - face.cut * slice_thickness
  middle = start * slice_thickness + if lowest.is_flipped { -above_cut } else { above_cut }
  bottom = max(middle - bubble.radius, start * slice_thickness)
  top = min(middle + bubble.radius, end * slice_thickness)
  if bottom >= top { return none }
  Part {
    angle: seen_angle(bubble.angle, face),
    distance: bubble.distance,
    radius: bubble.radius,
    middle,
    bottom,
    top,
  }
}

// The lamp never passes a wrong stack, and never faults a right one.
pub proof fn the_lamp_tells_the_truth(cheese: Cheese, arrangement: Arrangement) {
  require arrangement.is_full() and arrangement.slice_count() == cheese.slice_count

  spec stack = arrangement.stack()
  claim arrangement.is_solved() == (every part in parts_of(cheese, stack) { not part.is_sheared() })

  // The wrong join may be wax on wax, which shears nothing. But then a cut is facing the plate.
  if wrong_joins(stack).first() is some(place) {
    a_broken_cut_is_sheared(cheese, stack, place - 1)
    a_broken_cut_is_sheared(cheese, stack, place)
    a_broken_cut_is_sheared(cheese, stack, 0)
  }
}

proof fn a_broken_cut_is_sheared(cheese: Cheese, stack: [Piece], place: Int) {
  require 0 <= place < stack.size <= max_slices and stack[place].slice < cheese.slice_count

  spec piece = stack[place]
  claim if is_broken_at(stack, place) and 0 < piece.underside().cut < cheese.slice_count {
    any part in parts_of(cheese, stack) { part.is_sheared() }
  }

  claim if is_broken_at(stack, place + 1) and 0 < piece.top().cut < cheese.slice_count {
    any part in parts_of(cheese, stack) { part.is_sheared() }
  }

  // A face that isn't wax has a hole, and the part behind that hole is sheared at a break.
  only_wax_has_no_holes(cheese, piece.underside())
  only_wax_has_no_holes(cheese, piece.top())
  prove fills_both_faces(parts_of(cheese, stack), cheese, stack, place)
}

spec fn is_the_cheese(stack: [Piece], cheese: Cheese) -> Bool {
  stack.size == cheese.slice_count and (is_upright(stack) or is_upside_down(stack))
}

// Each bubble is there once, at its full size.
spec fn are_round(parts: [Part], bubbles: [Bubble]) -> Bool {
  parts.size == bubbles.size and every at, part in parts {
    part.radius == bubbles[at].radius
      and part.bottom == part.middle - part.radius
      and part.top == part.middle + part.radius
  }
}

// A stack is broken under each slice that doesn't fit the one below, and at its own two ends.
spec fn is_broken_at(stack: [Piece], place: Int) -> Bool {
  place <= 0 or place >= stack.size or not fits(stack[place - 1], stack[place])
}

spec fn is_sheared_only_at_breaks(part: Part, stack: [Piece]) -> Bool {
  (not part.is_sheared_below() or is_height_of_a_break(part.bottom, stack))
    and (not part.is_sheared_above() or is_height_of_a_break(part.top, stack))
}

spec fn is_height_of_a_break(height: Int, stack: [Piece]) -> Bool {
  0 <= height <= stack.size * slice_thickness
    and height % slice_thickness == 0
    and is_broken_at(stack, height / slice_thickness)
}

spec fn fills_both_faces(parts: [Part], cheese: Cheese, stack: [Piece], place: Int) -> Bool {
  (every hole in cheese.holes(stack[place].underside()) {
    any part in parts { fills_underside(part, hole, stack, place) }
  })
    and (every hole in cheese.holes(stack[place].top()) {
      any part in parts { fills_top(part, hole, stack, place) }
    })
}

spec fn fills_underside(part: Part, hole: Hole, stack: [Piece], place: Int) -> Bool {
  height = place * slice_thickness
  has_section(part, height, hole)
    and height < part.top
    and if is_broken_at(stack, place) {
      part.bottom == height and part.is_sheared_below()
    } else {
      part.bottom < height
    }
}

spec fn fills_top(part: Part, hole: Hole, stack: [Piece], place: Int) -> Bool {
  height = (place + 1) * slice_thickness
  has_section(part, height, hole)
    and part.bottom < height
    and if is_broken_at(stack, place + 1) {
      part.top == height and part.is_sheared_above()
    } else {
      part.top > height
    }
}

// Whether the part's bubble, cut at this height, would leave this hole.
spec fn has_section(part: Part, height: Int, hole: Hole) -> Bool {
  rise = height - part.middle
  part.angle == hole.angle
    and part.distance == hole.distance
    and hole.radius_squared + rise * rise == part.radius * part.radius
}

spec fn is_a_block(stack: [Piece], start: Int, end: Int) -> Bool {
  0 <= start < end <= stack.size <= max_slices and every place in start..=end {
    is_broken_at(stack, place) == (place == start or place == end)
  }
}

spec fn fills_its_holes(bubble: Bubble, stack: [Piece], start: Int, end: Int, place: Int) -> Bool {
  found = part_in_block(bubble, stack[start], start, end)
  (if bubble.hole_in(stack[place].underside()) is some(hole) {
    found is some(part) and fills_underside(part, hole, stack, place)
  })
    and (if bubble.hole_in(stack[place].top()) is some(hole) {
      found is some(part) and fills_top(part, hole, stack, place)
    })
}

proof fn a_part_fills_its_holes(bubble: Bubble, stack: [Piece], start: Int, end: Int, place: Int) {
  require is_a_block(stack, start, end) and start <= place < end
  claim fills_its_holes(bubble, stack, start, end, place)

  fitting_slices_run_on(stack[start..end], place - start)
}
