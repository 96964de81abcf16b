// A hint makes one join for the player, always building up from the bottom of their stack.
import ./arrangement { Arrangement, Spot }
import ./piece { Piece, SliceCount, fits, wrong_joins }

// `start` put an end on the empty plate, and `join` put a slice on the one that it belongs on.
pub type Hint = start(Spot) | join(upper: Spot, lower: Spot)

// Returns none, and changes nothing, if the cheese is whole already.
pub fn give_hint(edit arrangement: Arrangement) -> Hint? {
  if arrangement.is_solved() { return none }
  if arrangement.stacked.is_empty() {
    return :start(set_in(edit arrangement, Piece { slice: 0 }, 0))
  }

  // This many slices at the bottom are joined rightly. If they end in wax, their other end is free.
  before = copy arrangement
  sound = wrong_joins(arrangement.stack()).first() else arrangement.stacked.size
  if next_piece(arrangement.stack()[sound - 1], arrangement.slice_count()) is none {
    turn_bottom_over(edit arrangement, sound)
  }

  // The next slice brings along those that the player has already joined to it.
  upper = extend(edit arrangement, sound)
  for place in sound + 1..sound + block_size(before, upper) { _ = extend(edit arrangement, place) }
  :join(upper: upper, lower: arrangement.stacked[sound - 1])
}

fn turn_bottom_over(edit arrangement: Arrangement, count: Int) {
  above = copy arrangement.stacked[count..]
  for spot in above { arrangement.take_off(spot) }
  arrangement.turn_over()
  for spot in above { arrangement.put(spot, arrangement.stacked.size) }
}

// Fills this place in the stack with the slice that fits the one below it.
fn extend(edit arrangement: Arrangement, place: Int) -> Spot {
  next = next_piece(arrangement.stack()[place - 1], arrangement.slice_count())
    else panic("a hint never builds on wax")
  set_in(edit arrangement, next, place)
}

// How many slices are in the run of right joins that has this one in it.
fn block_size(arrangement: Arrangement, spot: Spot) -> Int {
  place = arrangement.stacked.find(spot) else return 1
  breaks = wrong_joins(arrangement.stack())
  start = breaks.last_where(at => at <= place) else 0
  end = breaks.first_where(at => at > place) else arrangement.stacked.size
  end - start
}

// The one slice that fits on this one, lying as it must, or none if this one has its wax up.
fn next_piece(lower: Piece, slice_count: SliceCount) -> Piece? {
  require lower.slice < slice_count
  claim every upper: Piece {
    (result == upper) == (upper.slice < slice_count and fits(lower, upper))
  }

  slice = if lower.is_flipped { lower.slice - 1 } else { lower.slice + 1 }
  if 0 <= slice < slice_count { Piece { ..lower, slice } } else { none }
}

// Finds the slice, makes it lie as `wanted` does, and puts it at that place in the stack.
fn set_in(edit arrangement: Arrangement, wanted: Piece, place: Size) -> Spot {
  spot = arrangement.pieces.find_where(piece => piece.slice == wanted.slice)
    else panic("every slice has a spot")
  arrangement.take_off(spot)
  if arrangement.pieces[spot].is_flipped != wanted.is_flipped { arrangement.flip(spot) }
  arrangement.turn(spot, wanted.turn - arrangement.pieces[spot].turn)
  arrangement.put(spot, place)
  spot
}
