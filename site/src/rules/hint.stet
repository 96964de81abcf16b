// A hint makes one join for the player, always building up from the bottom of their stack.
import ./arrangement { Arrangement, Spot }
import ./piece { Piece, SliceCount, fits }

// `start` put an end on the empty plate, and `join` put a slice on the one that it belongs on.
pub type Hint = start(Spot) | join(upper: Spot, lower: Spot)

// Returns none, and changes nothing, if the cheese is whole already.
pub fn give_hint(edit arrangement: Arrangement) -> Hint? {
  if arrangement.is_solved() { return none }
  bottom =
    arrangement.stacked.first() else return :start(set_in(edit arrangement, Piece { slice: 0 }))

  // The slices that are joined rightly at the bottom wait on the grass while the next one goes in.
  // If they end in wax, their other end is free.
  arrangement.lift_block(bottom)
  if next_piece(arrangement.pieces[top_of(arrangement, bottom)], arrangement.slice_count())
      is none {
    arrangement.flip(bottom)
  }

  lower = top_of(arrangement, bottom)
  next = next_piece(arrangement.pieces[lower], arrangement.slice_count())
    else panic("a hint never builds on wax")
  upper = set_in(edit arrangement, next)
  arrangement.put(bottom, 0)
  :join(upper: upper, lower: lower)
}

fn top_of(arrangement: Arrangement, spot: Spot) -> Spot {
  arrangement.handful(spot).last() else panic("a handful is never empty")
}

// The one slice that fits on this one, lying as it must, or none if this one has its wax up.
fn next_piece(lower: Piece, slice_count: SliceCount) -> Piece? {
  require lower.slice < slice_count
  claim every upper: Piece {
    (result == upper) == (upper.slice < slice_count and fits(lower, upper))
  }

  slice = if lower.is_flipped { lower.slice - 1 } else { lower.slice + 1 }
  if 0 <= slice < slice_count { Piece { ..lower, slice } } else { none }
}

// Finds the slice, makes it lie as `wanted` does, and puts it at the bottom of the stack. It
// brings along those that the player has rightly joined to it, in the stack or in a pile.
fn set_in(edit arrangement: Arrangement, wanted: Piece) -> Spot {
  spot = arrangement.pieces.find_where(piece => piece.slice == wanted.slice)
    else panic("every slice has a spot")
  arrangement.lift_block(spot)
  if arrangement.pieces[spot].is_flipped != wanted.is_flipped { arrangement.flip(spot) }
  arrangement.turn(spot, wanted.turn - arrangement.pieces[spot].turn)
  arrangement.put(spot, 0)
  spot
}
