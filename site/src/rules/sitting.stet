// A game that's open on the page, with the slice that's in hand. Together they decide whether the
// lamp is on, and the page has no way to turn it on without the stack being judged.
import ./arrangement { Spot }
import ./game { Game }

pub type Sitting { pub readonly game: Game, pub readonly held: Spot? }
  // A whole cheese under the lamp has won its rosette.
  claim if @held is none and @game.arrangement.is_solved() { @game.rosette is not none }
  // Any other stack under the lamp is remembered as wrong, which rules out a later gold.
  claim if @held is none and @game.arrangement.is_full() and not @game.arrangement.is_solved() {
    @game.has_been_wrong
  }

// Every move comes through here, and so does every game that's opened. One that was saved with a
// slice in hand may be whole, and not yet judged.
pub fn Sitting.new(game: Game, held: Spot?) -> Sitting {
  claim result.held == held
  claim result.game == if result.is_lit() { game.judged() } else { game }

  Sitting { game: if held is none { game.judged() } else { game }, held }
}

// Takes up a game as another tab has saved it. Judging it is left to that tab, so if it's waiting
// to be judged, a slice is in hand there, and one is held here too to keep the lamp off.
pub fn Sitting.follow(edit self, latest: Game) {
  claim @game == latest
  claim if latest == old @game { @held == old @held }
  claim if @held is some(spot) {
    old @held == spot or latest.arrangement.stacked.last() == spot
  }

  // The slice in hand is let go once the stack has changed, or has been judged.
  if latest.arrangement != @game.arrangement
      or latest.rosette != @game.rosette
      or latest.has_been_wrong != @game.has_been_wrong {
    @held = none
  }

  if @held is none and latest.judged() != latest { @held = latest.arrangement.stacked.last() }
  @game = latest
}

// The lamp comes on whenever the last slice is let go.
pub fn Sitting.is_lit(self) -> Bool {
  claim result
    == (@held is none and @game.arrangement.stacked.size == @game.label.level.slice_count)

  @game.arrangement.is_full() and @held is none
}
