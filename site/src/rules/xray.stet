// What's inside a stack: its bubbles, which are whole where the slices fit and sheared where they
// don't.
import ./bubble { Angle, Bubble, Distance, Radius, seen_angle, slice_thickness }
import ./cheese { Cheese }
import ./piece { Piece, wrong_joins }

// As much of a bubble as lies between two heights of the stack. `middle` is the height of the whole
// bubble's middle, which needn't be between them.
pub data Part {
  angle: Angle,
  distance: Distance,
  radius: Radius,
  middle: Int,
  bottom: Int,
  top: Int,
}

pub fn Part.is_sheared_below(self) -> Bool { @bottom > @middle - @radius }
pub fn Part.is_sheared_above(self) -> Bool { @top < @middle + @radius }
pub fn Part.is_sheared(self) -> Bool { @is_sheared_below() or @is_sheared_above() }

// The slices between two wrong joins are one block of the real cheese, so they're cut out together.
pub fn parts_of(cheese: Cheese, stack: [Piece]) -> List<Part> {
  var parts = List<Part>()
  if stack.is_empty() { return parts }

  var start = 0
  for end in wrong_joins(stack) + [stack.size] {
    parts.append(
      cheese.bubbles.filter_map(bubble => part_in_block(bubble, stack[start], start, end))
    )
    start = end
  }

  parts
}

// The block fills the places from `start` up to `end`, and `lowest` is its bottom slice.
fn part_in_block(bubble: Bubble, lowest: Piece, start: Int, end: Int) -> Part? {
  face = lowest.underside()
  above_cut = bubble.height - face.cut * slice_thickness
  middle = start * slice_thickness + if lowest.is_flipped { -above_cut } else { above_cut }
  bottom = max(middle - bubble.radius, start * slice_thickness)
  top = min(middle + bubble.radius, end * slice_thickness)
  if bottom >= top { return none }
  Part {
    angle: seen_angle(bubble.angle, face),
    distance: bubble.distance,
    radius: bubble.radius,
    middle,
    bottom,
    top,
  }
}
