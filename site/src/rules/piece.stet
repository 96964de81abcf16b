// How a slice lies, and what it means for two slices to fit.
//
// The slices are numbered from the bottom of the uncut cheese. So are the cuts: slice 3 has cut 3
// below it and cut 4 above. The first and the last "cut" are the rind at the cheese's two ends.
import json { Json }

pub const max_slices = 12

// A slice turns in notches, so that whether it's lined up is never a matter of a pixel.
pub const notches = 24
pub const notch_degrees = 360 / notches

pub type SliceCount = Int where 2 <= it <= max_slices
pub type SliceId = Int where 0 <= it < max_slices
pub type Cut = Int where 0 <= it <= max_slices

// Notches clockwise, as seen from above.
pub type Turn = Int where 0 <= it < notches

// One side of a slice, as seen from above. An underside is seen through the slice.
pub data Face { cut: Cut, turn: Turn = 0, is_mirrored: Bool = false }

// A slice, and the way that it's lying.
pub data Piece { slice: SliceId, turn: Turn = 0, is_flipped: Bool = false }
pub Piece is Json

pub fn Piece.top(self) -> Face {
  Face { cut: if @is_flipped { @slice } else { @slice + 1 }, turn: @turn, is_mirrored: @is_flipped }
}

pub fn Piece.underside(self) -> Face {
  Face { cut: if @is_flipped { @slice + 1 } else { @slice }, turn: @turn, is_mirrored: @is_flipped }
}

pub fn Piece.turned(self, steps: Int) -> Piece {
  Piece { ..self, turn: (@turn + steps.floor_mod(notches)) % notches }
}

// The slice goes over like a pancake, so what was at the left and the right stays there.
pub fn Piece.flipped(self) -> Piece {
  Piece { ..self, turn: (notches - @turn) % notches, is_flipped: not @is_flipped }
}

// Two slices fit when the faces that touch are the two sides of one cut, lying the same way.
pub fn fits(lower: Piece, upper: Piece) -> Bool { lower.top() == upper.underside() }

// Whether the stack, which is listed from the bottom up, is the whole cheese with every join right.
pub fn is_whole(stack: [Piece], slice_count: SliceCount) -> Bool {
  stack.size == slice_count and wrong_joins(stack).is_empty()
}

// The place in the stack of each slice that doesn't fit the one below it.
pub fn wrong_joins(stack: [Piece]) -> List<Int> {
  claim every later in 0..result.size {
    every earlier in 0..later { result[earlier] < result[later] }
  }

  claim every at in result { 1 <= at < stack.size and not fits(stack[at - 1], stack[at]) }
  claim every at in 1..stack.size { result.has(at) or fits(stack[at - 1], stack[at]) }

  var places = List<Int>()
  for at in 1..stack.size {
    if not fits(stack[at - 1], stack[at]) { places.push(at) }
  }

  places
}

// The cheese as it was made, though it may have been turned as a whole.
pub spec fn is_upright(stack: [Piece]) -> Bool {
  every at in 0..stack.size {
    stack[at].slice == at and not stack[at].is_flipped and stack[at].turn == stack[0].turn
  }
}

pub spec fn is_upside_down(stack: [Piece]) -> Bool {
  every at in 0..stack.size {
    stack[at].slice == stack.size - 1 - at
      and stack[at].is_flipped
      and stack[at].turn == stack[0].turn
  }
}

// The cheese itself and the cheese upside down are both right, and nothing else is.
pub proof fn has_two_answers(stack: [Piece], slice_count: SliceCount) {
  require every piece in stack { piece.slice < slice_count }
  claim is_whole(stack, slice_count)
    == (stack.size == slice_count and (is_upright(stack) or is_upside_down(stack)))

  if is_whole(stack, slice_count) { fitting_slices_run_on(stack, stack.size - 1) }
}

pub proof fn fitting_slices_run_on(stack: [Piece], last: Int) {
  require 0 <= last < stack.size
  require every at in 1..stack.size { fits(stack[at - 1], stack[at]) }
  claim every at in 0..=last {
    stack[at] == Piece {
      ..stack[0],
      slice: if stack[0].is_flipped { stack[0].slice - at } else { stack[0].slice + at },
    }
  }

  if last > 0 { fitting_slices_run_on(stack, last - 1) }
}
