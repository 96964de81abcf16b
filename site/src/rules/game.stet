// One attempt at one cheese, and the rosette that it wins.
import json { Json }
import ./arrangement { Arrangement, Spot }
import ./hint { Hint, give_hint }
import ./level { Label }
import ./maker
import ./piece { fits, wrong_joins }

// They're listed from the best down.
pub table Rosette | title: Str | reason: Str {
  gold            | "Gold"     | "Right first time, with no hints."
  silver          | "Silver"   | "Mended without a hint."
  bronze          | "Bronze"   | "Put back with a little help."
}

pub Rosette is Json

// A longer pause than this is taken to be a break, and the rest of it isn't counted.
const longest_pause_ms = 120_000

pub type Game {
  pub readonly label: Label,
  pub readonly arrangement: Arrangement,
  pub readonly has_had_hint: Bool = false,
  pub readonly has_been_wrong: Bool = false,
  pub readonly played_ms: u32 = 0,
  pub readonly rosette: Rosette? = none,
}
  // The slices that are in play are those of this cheese, and all of them.
  claim @arrangement.pieces.size == @label.level.slice_count

pub Game is Json

pub fn Game.new(label: Label) -> Game {
  claim result.label == label and result.arrangement.stacked.is_empty()
  claim result.arrangement.piles.is_empty()
  claim result.rosette is none and not result.has_had_hint and not result.has_been_wrong

  Game { label, arrangement: maker.scatter(label) }
}

pub fn Game.rearrange(edit self, take arrangement: Arrangement) {
  require arrangement.pieces.size == @arrangement.pieces.size
  claim self == Game { ..old self, arrangement }

  @arrangement = arrangement
}

// Only the slices start again. If a hint were forgotten too, Undo would bring back its join for
// free.
pub fn Game.start_again(edit self) {
  claim self == Game { ..old self, arrangement: Game(@label).arrangement }
  claim every spot in 0..@label.level.slice_count { @arrangement.lying_at(spot) == [spot] }
  claim not @can_start_again()

  @rearrange(maker.scatter(@label))
}

pub fn Game.can_start_again(self) -> Bool {
  claim result
    == (not @arrangement.stacked.is_empty()
      or not @arrangement.piles.is_empty()
      or @arrangement.pieces != Game(@label).arrangement.pieces)

  @arrangement != maker.scatter(@label)
}

pub fn Game.take_hint(edit self) -> Hint? {
  claim (result is none) == (old @arrangement).is_solved()
  claim self
    == if result is none {
      old self
    } else {
      Game { ..old self, arrangement: @arrangement, has_had_hint: true }
    }

  var helped = copy @arrangement
  given = try give_hint(edit helped)
  @rearrange(helped)
  @has_had_hint = true
  given
}

// The clock stops for good when the rosette is won.
pub fn Game.pass_time(edit self, ms: Int) {
  claim self == Game { ..old self, played_ms: @played_ms }
  claim old @played_ms <= @played_ms <= old @played_ms + 2 * 60 * 1000
  claim if @rosette is not none { @played_ms == old @played_ms }
  claim if @rosette is none and ms >= 0 and old @played_ms < 4_000_000_000 {
    @played_ms == old @played_ms + min(ms, 2 * 60 * 1000)
  }

  if @rosette is not none { return }
  @played_ms = u32.of(Int(@played_ms) + ms.clamp(0, longest_pause_ms)) else @played_ms
}

pub fn Game.is_half_done(self) -> Bool {
  @rosette is none and not (@arrangement.stacked.is_empty() and @arrangement.piles.is_empty())
}

// Nothing gives away a pile's joins until the lamp has shown a wrong one in this game.
pub fn Game.marks_pile(self, spot: Spot) -> Bool {
  require 0 <= spot < @arrangement.pieces.size
  spec pile = @arrangement.handful(spot)
  claim result
    == (@has_been_wrong and any at in 1..pile.size {
      not fits(@arrangement.pieces[pile[at - 1]], @arrangement.pieces[pile[at]])
    })

  @has_been_wrong and not wrong_joins(@arrangement.pieces_at(@arrangement.handful(spot))).is_empty()
}

pub fn Game.is_same_but_for_time(self, other: Game) -> Bool {
  self == Game { ..other, played_ms: @played_ms }
}

// Holds the stack up to the lamp, if every slice is in it.
pub fn Game.judge(edit self) {
  spec had_won = old @rosette is not none
  claim self == Game { ..old self, has_been_wrong: @has_been_wrong, rosette: @rosette }
  claim @has_been_wrong
    == (old @has_been_wrong or (@arrangement.is_full() and not @arrangement.is_solved()))
  claim if had_won {
    @rosette == old @rosette
  } else {
    (@rosette is not none) == @arrangement.is_solved()
  }

  claim if not had_won and @rosette is some(won) {
    (won == :gold) == (not @has_had_hint and not @has_been_wrong)
      and (won == :bronze) == @has_had_hint
  }

  if not @arrangement.is_full() { return }
  if not @arrangement.is_solved() {
    @has_been_wrong = true
  } else if @rosette is none {
    @rosette = if @has_had_hint { :bronze } else if @has_been_wrong { :silver } else { :gold }
  }
}

pub fn Game.judged(self) -> Game {
  var game = copy self
  game.judge()
  game
}

// A time such as "3:07".
pub fn minutes_and_seconds(ms: u32) -> Text { "{ms / 60_000}:{Int(ms / 1000 % 60).zero_pad(2)}" }
