// A game that's open on the page, with the slice that's in hand. Together they decide whether the
// lamp is on, and the page has no way to turn it on without the stack being judged.
import ./arrangement { Spot }
import ./game { Game }

pub type Sitting { pub readonly game: Game, pub readonly held: Spot? }
  // A whole cheese under the lamp has won its rosette.
  claim if @held is none and @game.arrangement.is_solved() { @game.rosette is not none }
  // Any other stack under the lamp is remembered as wrong, which rules out a later gold.
  claim if @held is none and @game.arrangement.is_full() and not @game.arrangement.is_solved() {
    @game.has_been_wrong
  }

// Every move comes through here, and so does every game that's opened. One that was saved with a
// slice in hand may be whole, and not yet judged.
pub fn Sitting.new(game: Game, held: Spot?) -> Sitting {
  claim result.held == held
  claim result.game == if result.is_lit() { game.judged() } else { game }

  Sitting { game: if held is none { game.judged() } else { game }, held }
}

// The light comes on whenever the last slice is let go.
pub fn Sitting.is_lit(self) -> Bool {
  claim result
    == (@held is none and @game.arrangement.stacked.size == @game.label.level.slice_count)

  @game.arrangement.is_full() and @held is none
}
