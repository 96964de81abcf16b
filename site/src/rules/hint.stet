// A hint makes one join for the player, always building up from the bottom of their stack.
import ./arrangement { Arrangement, Spot }
import ./piece { Piece, SliceCount, fits, fitting_slices_run_on }

// `start` put an end on the empty plate, and `join` put a slice on the one that it belongs on.
pub type Hint = start(Spot) | join(upper: Spot, lower: Spot)

// Returns none, and changes nothing, if the cheese is whole already.
pub fn give_hint(edit arrangement: Arrangement) -> Hint? {
  claim never panics
  claim terminates
  claim arrangement.keeps_joins_of(old arrangement)

  // Each hint joins more slices rightly at the bottom of the stack, until all of them are.
  spec joined = (old arrangement).base_size()
  claim (result is none) == (joined == arrangement.slice_count())
  claim result is none or joined < arrangement.base_size() <= arrangement.slice_count()

  if arrangement.is_solved() { return none }
  bottom =
    arrangement.stacked.first() else return :start(set_in(edit arrangement, Piece { slice: 0 }))

  // The slices that are joined rightly at the bottom wait on the grass while the next one goes in.
  lift_base(edit arrangement, bottom)
  lower = top_of(arrangement, bottom)
  next = next_piece(arrangement.pieces[lower], arrangement.slice_count())
    else panic("a hint never builds on wax")

  // The next slice isn't one of those, so fetching it leaves them alone.
  spec base = arrangement.handful(bottom)
  spec lifted = arrangement
  proof fitting_slices_run_on(arrangement.pieces_at(base), base.size - 1)
  prove every spot in base { arrangement.pieces[spot].slice != next.slice }
  upper = set_in(edit arrangement, next)
  prove not arrangement.stacked.has(bottom) and arrangement.handful(bottom) == base
  prove every spot in base {
    lifted.handful(spot) == base and not lifted.stacked.has(spot)
  }

  spec rest = arrangement.stacked
  arrangement.put(bottom, 0)
  prove arrangement.stacked == base + rest
  prove every at in 1..=base.size { arrangement.fits_at(at) }
  :join(upper: upper, lower: lower)
}

// Lifts off the slices that are joined rightly at the bottom. If they end in wax, their other end
// is free, so they're turned over.
fn lift_base(edit arrangement: Arrangement, bottom: Spot) {
  require arrangement.stacked.first() == bottom and not arrangement.is_solved()
  claim arrangement.keeps_joins_of(old arrangement)
  claim arrangement.pieces.size == (old arrangement).pieces.size
  claim not arrangement.stacked.has(bottom)
    and arrangement.is_rightly_joined(arrangement.handful(bottom))
  claim arrangement.handful(bottom).size == (old arrangement).base_size()
  claim 0 < arrangement.pieces[top_of(arrangement, bottom)].top().cut < arrangement.pieces.size

  arrangement.lift_block(bottom)
  spec run = arrangement.handful(bottom)

  // They aren't the whole cheese, so they don't have wax at both ends.
  prove run.size < arrangement.pieces.size
  proof fitting_slices_run_on(arrangement.pieces_at(run), run.size - 1)
  top = arrangement.pieces[top_of(arrangement, bottom)]
  if next_piece(top, arrangement.slice_count()) is none {
    spec under = arrangement.pieces[run[0]]
    prove 0 < under.underside().cut < arrangement.pieces.size
    arrangement.flip(bottom)
  }
}

fn top_of(arrangement: Arrangement, spot: Spot) -> Spot {
  arrangement.handful(spot).last() else panic("a handful is never empty")
}

// The one slice that fits on this one, lying as it must, or none if this one has its wax up.
fn next_piece(lower: Piece, slice_count: SliceCount) -> Piece? {
  require lower.slice < slice_count
  claim every upper: Piece {
    (result == upper) == (upper.slice < slice_count and fits(lower, upper))
  }

  slice = if lower.is_flipped { lower.slice - 1 } else { lower.slice + 1 }
  if 0 <= slice < slice_count { Piece { ..lower, slice } } else { none }
}

// Finds the slice, makes it lie as `wanted` does, and puts it at the bottom of the stack. It
// brings along those that the player has rightly joined to it, in the stack or in a pile.
fn set_in(edit arrangement: Arrangement, wanted: Piece) -> Spot {
  require wanted.slice < arrangement.slice_count()
  spec before = old arrangement
  claim arrangement.keeps_joins_of(before)
  claim arrangement.pieces.size == before.pieces.size and 0 <= result < before.pieces.size
  claim before.pieces[result].slice == wanted.slice and arrangement.pieces[result] == wanted

  // It's at the very bottom, unless it has brought along one that fits under it.
  claim arrangement.stacked.size > 0
  claim arrangement.stacked[0] == result
    or any under in arrangement.stacked { arrangement.fits_on(under, result) }

  // The rest of the grass is left alone.
  claim every other in 0..before.pieces.size {
    if not before.stacked.has(other) and not before.handful(other).has(result) {
      not arrangement.stacked.has(other)
        and arrangement.handful(other) == before.handful(other)
        and arrangement.pieces[other] == before.pieces[other]
    }
  }

  proof pigeonhole_in_range(arrangement.pieces, piece => piece.slice, 0, arrangement.pieces.size)
  spot = arrangement.pieces.find_where(piece => piece.slice == wanted.slice)
    else panic("every slice has a spot")
  arrangement.lift_block(spot)
  prove every other in 0..before.pieces.size {
    if not before.stacked.has(other) and not before.handful(other).has(spot) {
      not before.handful(spot).has(other)
        and not arrangement.handful(other).has(spot)
        and not arrangement.handful(spot).has(other)
    }
  }

  align(edit arrangement, spot, wanted)
  spec block = arrangement.handful(spot)
  spec aligned = arrangement
  arrangement.put(spot, 0)
  prove arrangement.stacked == block + aligned.stacked
  prove every other in 0..before.pieces.size {
    block.has(other) or arrangement.handful(other) == aligned.handful(other)
  }

  spot
}

// Flips and turns a slice on the grass, along with its pile, until it lies as `wanted` does.
fn align(edit arrangement: Arrangement, spot: Spot, wanted: Piece) {
  require 0 <= spot < arrangement.pieces.size and arrangement.pieces[spot].slice == wanted.slice
  proved require not arrangement.stacked.has(spot)
    and arrangement.is_rightly_joined(arrangement.handful(spot))
  spec before = old arrangement
  claim arrangement.stacked == before.stacked and arrangement.pieces.size == before.pieces.size
  claim arrangement.pieces[spot] == wanted
    and arrangement.is_rightly_joined(arrangement.handful(spot))
  claim arrangement.keeps_joins_of(before)
  claim every other in 0..before.pieces.size {
    before.handful(spot).has(other)
      or (arrangement.handful(other) == before.handful(other)
        and arrangement.pieces[other] == before.pieces[other]
        and not arrangement.handful(spot).has(other))
  }

  if arrangement.pieces[spot].is_flipped != wanted.is_flipped { arrangement.flip(spot) }
  arrangement.turn(spot, wanted.turn - arrangement.pieces[spot].turn)
}
