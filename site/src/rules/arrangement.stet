// Where the slices are: which of them are in the stack or in a pile, and how each one is lying.
import json { Json }
import ./piece {
  Cut, Piece, SliceCount, SliceId, fits, has_two_answers, is_upright, is_upside_down, is_whole,
  max_slices, wrong_joins,
}

// A place on the grass, counted from 0. A slice keeps its spot even while it's in the stack, so the
// spot also serves as its name.
pub type Spot = Int

// `pieces` has the slice of each spot. `stacked` has the spots of the stack, from the bottom up,
// and so does each of the `piles` on the grass. A slice that's in none of them is loose.
pub type Arrangement {
  pub readonly pieces: List<Piece>,
  pub readonly stacked: List<Spot>,
  pub readonly piles: List<List<Spot>> = [],
}
  claim 2 <= @pieces.size <= max_slices
  // There are as many pieces as slices, and no two are the same slice, so each is there just once.
  // allow(slow-guard): There are twelve pieces at most.
  claim every a in 0..@pieces.size {
    @pieces[a].slice < @pieces.size and every b in 0..a { @pieces[a].slice != @pieces[b].slice }
  }
  // No piece is in the stack twice.
  // allow(slow-guard): A spot is bound to repeat by the thirteenth.
  claim every a in 0..@stacked.size {
    0 <= @stacked[a] < @pieces.size and every b in 0..a { @stacked[a] != @stacked[b] }
  }
  // A pile has at least two pieces. None is in it twice, or in the stack too.
  // allow(slow-guard): A spot is bound to repeat by the thirteenth.
  claim every pile in @piles {
    pile.size >= 2 and every a in 0..pile.size {
      0 <= pile[a] < @pieces.size
        and not @stacked.has(pile[a])
        and every b in 0..a { pile[a] != pile[b] }
    }
  }
  // No piece is in two piles.
  // allow(slow-guard): A spot is bound to repeat by the seventh pile.
  claim every a in 0..@piles.size {
    every b in 0..a {
      every spot in @piles[a] { not @piles[b].has(spot) }
    }
  }

// A saved arrangement that breaks a claim isn't read.
pub Arrangement is Json

// All of the slices on the grass, or none if these pieces aren't each slice once.
pub fn Arrangement.loose(take pieces: List<Piece>) -> Arrangement? {
  claim if result is some(made) {
    made.pieces == pieces and made.stacked.is_empty() and made.piles.is_empty()
  }

  if not (2 <= pieces.size <= max_slices) { return none }
  for at, piece in pieces {
    if piece.slice >= pieces.size or pieces[..at].any(other => other.slice == piece.slice) {
      return none
    }
  }

  Arrangement { pieces, stacked: [] }
}

pub fn Arrangement.slice_count(self) -> SliceCount { @pieces.size }

pub fn Arrangement.pieces_at(self, spots: [Spot]) -> List<Piece> {
  spots.map(spot => @pieces[spot])
}

pub fn Arrangement.stack(self) -> List<Piece> { @pieces_at(@stacked) }

// What's picked up with this slice, from the bottom up: its whole pile, or else just itself.
pub fn Arrangement.handful(self, spot: Spot) -> List<Spot> {
  claim every pile in @piles {
    if pile.has(spot) { result == pile }
  }

  claim if not @is_piled(spot) { result == [spot] }

  @piles.first_where(pile => pile.has(spot)) else [spot]
}

// What lies in this place on the grass. A pile lies in the earliest place of any of its slices.
pub fn Arrangement.lying_at(self, spot: Spot) -> List<Spot> {
  claim result
    == if not @stacked.has(spot) and @handful(spot).min() == spot { @handful(spot) } else { [] }

  spots = @handful(spot)
  if @stacked.has(spot) or spots.any(other => other < spot) { [] } else { spots }
}

// A slice that isn't stacked lies in just one place on the grass, and a stacked one in none.
pub proof fn each_slice_shows_once(arrangement: Arrangement, spot: Spot) {
  require 0 <= spot < arrangement.pieces.size

  spec home = arrangement.handful(spot).min() else -1
  claim 0 <= home < arrangement.pieces.size
  claim every place in 0..arrangement.pieces.size {
    arrangement.lying_at(place).has(spot) == (place == home and not arrangement.stacked.has(spot))
  }
}

spec fn Arrangement.is_piled(self, spot: Spot) -> Bool {
  any pile in @piles { pile.has(spot) }
}

pub fn Arrangement.piled_count(self) -> Int { @piles.sum(pile => pile.size) }

pub fn Arrangement.is_full(self) -> Bool { @stacked.size == @pieces.size }

pub fn Arrangement.is_solved(self) -> Bool {
  claim result == (@is_full() and (is_upright(@stack()) or is_upside_down(@stack())))

  proof has_two_answers(@stack(), @slice_count())
  is_whole(@stack(), @slice_count())
}

// The slice that this one is lying on, or that it would lie on if it were stacked now.
pub fn Arrangement.neighbor_below(self, spot: Spot) -> Spot? {
  claim every at, stacked in @stacked {
    if stacked == spot {
      result == if at == 0 { none } else { some(@stacked[at - 1]) }
    }
  }

  claim if not @stacked.has(spot) { result == @stacked.last() }

  place = @stacked.find(spot) else @stacked.size
  if place == 0 { none } else { @stacked[place - 1] }
}

// Puts a slice in the stack with `place` others below it, whether or not it was there already. If
// it's in a pile, the whole pile goes there, and is a pile no longer.
pub fn Arrangement.put(edit self, spot: Spot, place: Size) {
  require 0 <= spot < @pieces.size
  spec others = (old @stacked).filter(other => other != spot)
  spec below = min(place, others.size)
  claim @pieces == old @pieces
  claim @stacked == others[..below] + (old self).handful(spot) + others[below..]
  claim @piles == (old @piles).filter(pile => not pile.has(spot))

  claim if place == 0 and not (old @stacked).has(spot) { @keeps_joins_of(old self) }

  moved = copy @handful(spot)
  @take_off(spot)
  @piles.retain(pile => not pile.has(spot))
  at = min(place, @stacked.size)
  @stacked = @stacked[..at] + moved + @stacked[at..]
}

pub fn Arrangement.take_off(edit self, spot: Spot) {
  claim @pieces == old @pieces and @piles == old @piles
  claim @stacked == (old @stacked).filter(other => other != spot)

  @stacked.retain(other => other != spot)
}

// Lifts the slices from this place in the stack up, on to the grass, in their order and as they
// lie.
pub fn Arrangement.set_aside(edit self, place: Size) {
  require place <= @stacked.size
  spec lifted = (old @stacked)[place..]
  claim @pieces == old @pieces
  claim @stacked == (old @stacked)[..place]
  claim @piles == if lifted.size >= 2 { old @piles + [lifted.list()] } else { old @piles }

  lay_on_grass(edit @piles, @stacked[place..])
  @stacked.truncate(place)
}

// Makes a pile of this slice and those that are rightly joined to it, wherever they are. The stack
// closes up behind them. If they're from a pile, what was below them and what was above stay apart.
pub fn Arrangement.lift_block(edit self, spot: Spot) {
  require 0 <= spot < @pieces.size
  claim @pieces == old @pieces
  claim not @stacked.has(spot) and @is_rightly_joined(@handful(spot))
  claim @keeps_joins_of(old self)
  claim every other in @stacked { (old @stacked).has(other) }
  claim every other in 0..@pieces.size {
    (old @stacked).has(other)
      or (old self).handful(spot).has(other)
      or @handful(other) == (old self).handful(other)
  }

  claim if (old @stacked).first() == spot { @handful(spot).size == (old self).base_size() }

  if @stacked.has(spot) {
    (start, end) = @find_block(@stacked, spot)
    block = @stacked[start..end].list()
    @stacked.remove_range(start, end)
    lay_on_grass(edit @piles, block)
  } else {
    pile = copy @handful(spot)
    (start, end) = @find_block(pile, spot)
    @piles.retain(other => not other.has(spot))

    // No part that's still to be laid shares a slice with a pile. Saying so keeps the proof quick.
    prove every other in @piles {
      every it in pile { not other.has(it) }
    }

    prove every a in 0..pile.size {
      every b in 0..a { pile[a] != pile[b] }
    }

    lay_on_grass(edit @piles, pile[..start])
    prove are_apart(@piles)
    prove every other in @piles {
      every at in start..pile.size { not other.has(pile[at]) }
    }

    lay_on_grass(edit @piles, pile[start..end])
    prove are_apart(@piles)
    prove every other in @piles {
      every at in end..pile.size { not other.has(pile[at]) }
    }

    lay_on_grass(edit @piles, pile[end..])

    // The pile was parted only at wrong joins, and the other piles are as they were.
    prove every other in old @piles { other.has(spot) or @piles.has(other) }
    prove every cut: Cut {
      if @closes(pile, cut) {
        @closes(pile[..start], cut) or @closes(pile[start..end], cut) or @closes(pile[end..], cut)
      }
    }

    prove every cut: Cut {
      if @closes(pile, cut) { @is_closed(cut) }
    }
  }
}

// Where the run of right joins that has this slice in it starts and ends, among these spots.
fn Arrangement.find_block(self, spots: [Spot], spot: Spot) -> (Int, Int) {
  require spots.has(spot) and every other in spots { 0 <= other < @pieces.size }
  spec from = result.0
  spec to = result.1
  claim 0 <= from < to <= spots.size
    and spots[from..to].has(spot)
    and @is_rightly_joined(spots[from..to])
  claim from == 0 or not @fits_on(spots[from - 1], spots[from])
  claim to == spots.size or not @fits_on(spots[to - 1], spots[to])

  place = spots.find(spot) else panic("the slice is among these")
  breaks = wrong_joins(@pieces_at(spots))
  (
    breaks.last_where(at => at <= place) else 0,
    breaks.first_where(at => at > place) else spots.size,
  )
}

// One slice alone is just a loose slice.
fn lay_on_grass(edit piles: List<List<Spot>>, spots: [Spot]) {
  if spots.size >= 2 { piles.push(spots.list()) }
}

// A pile goes over as a whole, and so stands on its head.
pub fn Arrangement.flip(edit self, spot: Spot) {
  require 0 <= spot < @pieces.size
  claim @stacked == old @stacked and @pieces.size == old @pieces.size
  claim @piles == (old @piles).map(pile => if pile.has(spot) { pile.reversed() } else { pile })
  claim every other, piece in old @pieces {
    @pieces[other] == if (old self).handful(spot).has(other) { piece.flipped() } else { piece }
  }

  // Each join inside the pile is right or wrong as it was.
  spec was = (old self).handful(spot)
  claim @handful(spot) == was.reversed()
  claim every other in 0..@pieces.size {
    was.has(other) or @handful(other) == (old self).handful(other)
  }

  claim every at in 1..was.size {
    @fits_on(was[at], was[at - 1]) == (old self).fits_on(was[at - 1], was[at])
  }

  claim @stacked.has(spot) or @keeps_joins_of(old self)

  moved = @handful(spot)
  @pieces = List.filled_by(@pieces.size, other => if moved.has(other) {
    @pieces[other].flipped()
  } else {
    @pieces[other]
  })

  @piles = @piles.map(pile => if pile.has(spot) { pile.reversed() } else { pile })
}

// A pile turns as a whole. In the stack, the slices above this one ride round on it, so mending one
// join never spoils another.
pub fn Arrangement.turn(edit self, spot: Spot, steps: Int) {
  require 0 <= spot < @pieces.size
  claim @stacked == old @stacked and @piles == old @piles
  claim @pieces[spot] == (old @pieces[spot]).turned(steps)
  claim every other, piece in old @pieces {
    @pieces[other]
      == if @handful(spot).has(other) or @is_above(other, spot) {
        piece.turned(steps)
      } else {
        piece
      }
  }

  claim every at in 1..@stacked.size {
    @stacked[at] == spot or @fits_at(at) == (old self).fits_at(at)
  }

  claim every pile in @piles {
    every at in 1..pile.size {
      @fits_on(pile[at - 1], pile[at]) == (old self).fits_on(pile[at - 1], pile[at])
    }
  }

  claim @stacked.has(spot) or @keeps_joins_of(old self)

  moved = if @stacked.find(spot) is some(place) { @stacked[place..].list() } else { @handful(spot) }
  @pieces = List.filled_by(@pieces.size, other => if moved.has(other) {
    @pieces[other].turned(steps)
  } else {
    @pieces[other]
  })
}

spec fn Arrangement.is_above(self, upper: Spot, lower: Spot) -> Bool {
  any high in 0..@stacked.size {
    @stacked[high] == upper and any low in 0..high { @stacked[low] == lower }
  }
}

// Stands the whole stack on its head, so that it can be built on from its other end.
pub fn Arrangement.turn_over(edit self) {
  claim @stacked == (old @stacked).reversed() and @piles == old @piles
  claim every spot, piece in old @pieces {
    @pieces[spot] == if @stacked.has(spot) { piece.flipped() } else { piece }
  }

  claim every at in 1..@stacked.size { @fits_at(at) == (old self).fits_at(@stacked.size - at) }

  @pieces = List.filled_by(@pieces.size, spot => if @stacked.has(spot) {
    @pieces[spot].flipped()
  } else {
    @pieces[spot]
  })

  @stacked.reverse()
}

// Whether the slice at this place in the stack fits the one below it.
pub fn Arrangement.fits_at(self, place: Int) -> Bool {
  require 1 <= place < @stacked.size

  fits(@pieces[@stacked[place - 1]], @pieces[@stacked[place]])
}

pub spec fn Arrangement.fits_on(self, lower: Spot, upper: Spot) -> Bool {
  fits(@pieces[lower], @pieces[upper])
}

// Each of these slices fits the one before it.
pub spec fn Arrangement.is_rightly_joined(self, spots: [Spot]) -> Bool {
  every at in 1..spots.size { @fits_on(spots[at - 1], spots[at]) }
}

// The stack's base is the slices at its bottom that are joined rightly.
pub spec fn Arrangement.base_size(self) -> Int {
  claim 0 <= result <= @pieces.size and (result == @pieces.size) == @is_solved()

  proof pigeonhole_in_range(@stacked, spot => spot, 0, @pieces.size)

  wrong_joins(@stack()).first() else @stacked.size
}

// Every cut that was closed by a right join, in the stack or in a pile, still is.
pub spec fn Arrangement.keeps_joins_of(self, before: Arrangement) -> Bool {
  every cut: Cut {
    if before.is_closed(cut) { @is_closed(cut) }
  }
}

spec fn Arrangement.is_closed(self, cut: Cut) -> Bool {
  @closes(@stacked, cut) or any pile in @piles { @closes(pile, cut) }
}

spec fn Arrangement.closes(self, spots: [Spot], cut: Cut) -> Bool {
  any at in 1..spots.size {
    @fits_on(spots[at - 1], spots[at]) and @pieces[spots[at]].underside().cut == cut
  }
}

spec fn are_apart(piles: [List<Spot>]) -> Bool {
  every a in 0..piles.size {
    every b in 0..a {
      every spot in piles[a] { not piles[b].has(spot) }
    }
  }
}
