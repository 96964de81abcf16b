// Where the slices are: which of them are in the stack, and how each one is lying.
import json { Json }
import ./piece {
  Piece, SliceCount, SliceId, fits, has_two_answers, is_upright, is_upside_down, is_whole,
  max_slices,
}

// A place on the grass, counted from 0. A slice keeps its spot even while it's in the stack, so the
// spot also serves as its name.
pub type Spot = Int

// `pieces` has the slice of each spot, and `stacked` has the spots of the stack, from the bottom
// up.
pub type Arrangement { pub readonly pieces: List<Piece>, pub readonly stacked: List<Spot> }
  claim 2 <= @pieces.size <= max_slices
  // There are as many pieces as slices, and no two are the same slice, so each is there just once.
  // allow(slow-guard): There are twelve pieces at most.
  claim every a in 0..@pieces.size {
    @pieces[a].slice < @pieces.size and every b in 0..a { @pieces[a].slice != @pieces[b].slice }
  }
  // No piece is in the stack twice.
  // allow(slow-guard): A spot is bound to repeat by the thirteenth.
  claim every a in 0..@stacked.size {
    0 <= @stacked[a] < @pieces.size and every b in 0..a { @stacked[a] != @stacked[b] }
  }

// A saved arrangement that breaks a claim isn't read.
pub Arrangement is Json

// All of the slices on the grass, or none if these pieces aren't each slice once.
pub fn Arrangement.loose(take pieces: List<Piece>) -> Arrangement? {
  claim if result is some(made) { made.pieces == pieces and made.stacked.is_empty() }

  if not (2 <= pieces.size <= max_slices) { return none }
  for at, piece in pieces {
    if piece.slice >= pieces.size or pieces[..at].any(other => other.slice == piece.slice) {
      return none
    }
  }

  Arrangement { pieces, stacked: [] }
}

pub fn Arrangement.slice_count(self) -> SliceCount { @pieces.size }

pub fn Arrangement.stack(self) -> List<Piece> { @stacked.map(spot => @pieces[spot]) }

pub fn Arrangement.is_full(self) -> Bool { @stacked.size == @pieces.size }

pub fn Arrangement.is_solved(self) -> Bool {
  claim result == (@is_full() and (is_upright(@stack()) or is_upside_down(@stack())))

  proof has_two_answers(@stack(), @slice_count())
  is_whole(@stack(), @slice_count())
}

// The slice that this one is lying on, or that it would lie on if it were stacked now.
pub fn Arrangement.neighbor_below(self, spot: Spot) -> Spot? {
  claim every at, stacked in @stacked {
    if stacked == spot {
      result == if at == 0 { none } else { some(@stacked[at - 1]) }
    }
  }

  claim if not @stacked.has(spot) { result == @stacked.last() }

  place = @stacked.find(spot) else @stacked.size
  if place == 0 { none } else { @stacked[place - 1] }
}

// Puts a slice in the stack with `place` others below it, whether or not it was there already.
pub fn Arrangement.put(edit self, spot: Spot, place: Size) {
  require 0 <= spot < @pieces.size
  claim @pieces == old @pieces
  claim @stacked[min(place, @stacked.size - 1)] == spot
  claim @stacked.filter(other => other != spot) == (old @stacked).filter(other => other != spot)

  @take_off(spot)
  @stacked.insert(min(place, @stacked.size), spot)
}

pub fn Arrangement.take_off(edit self, spot: Spot) {
  claim @pieces == old @pieces
  claim @stacked == (old @stacked).filter(other => other != spot)

  @stacked.retain(other => other != spot)
}

pub fn Arrangement.flip(edit self, spot: Spot) {
  require 0 <= spot < @pieces.size
  claim @stacked == old @stacked
  claim every other, piece in old @pieces {
    @pieces[other] == if other == spot { piece.flipped() } else { piece }
  }

  @pieces[spot] = @pieces[spot].flipped()
}

// The slices above this one ride round on it, so mending one join never spoils another.
pub fn Arrangement.turn(edit self, spot: Spot, steps: Int) {
  require 0 <= spot < @pieces.size
  claim @stacked == old @stacked
  claim @pieces[spot] == (old @pieces[spot]).turned(steps)
  claim every other, piece in old @pieces {
    @pieces[other]
      == if other == spot or @is_above(other, spot) { piece.turned(steps) } else { piece }
  }

  claim every at in 1..@stacked.size {
    @stacked[at] == spot or @fits_at(at) == (old self).fits_at(at)
  }

  place = @stacked.find(spot) else @stacked.size
  riders = @stacked[place..]
  @pieces = List.filled_by(@pieces.size, other => if other == spot or riders.has(other) {
    @pieces[other].turned(steps)
  } else {
    @pieces[other]
  })
}

spec fn Arrangement.is_above(self, upper: Spot, lower: Spot) -> Bool {
  any high in 0..@stacked.size {
    @stacked[high] == upper and any low in 0..high { @stacked[low] == lower }
  }
}

// Stands the whole stack on its head, so that it can be built on from its other end.
pub fn Arrangement.turn_over(edit self) {
  claim @stacked == (old @stacked).reversed()
  claim every spot, piece in old @pieces {
    @pieces[spot] == if @stacked.has(spot) { piece.flipped() } else { piece }
  }

  claim every at in 1..@stacked.size { @fits_at(at) == (old self).fits_at(@stacked.size - at) }

  @pieces = List.filled_by(@pieces.size, spot => if @stacked.has(spot) {
    @pieces[spot].flipped()
  } else {
    @pieces[spot]
  })

  @stacked.reverse()
}

// Whether the slice at this place in the stack fits the one below it.
pub fn Arrangement.fits_at(self, place: Int) -> Bool {
  require 1 <= place < @stacked.size

  fits(@pieces[@stacked[place - 1]], @pieces[@stacked[place]])
}
