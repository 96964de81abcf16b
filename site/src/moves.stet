// The moves that a player can make, what each does to the game, and what it leaves to undo.
//
// To add one, give it a case in Move, and the compiler will ask for its arms in `allows` and
// `work_out`. Then have a button or a key pass it to `play.make`, which does the rest.
import extra/undo
import ./rules/arrangement { Arrangement, Spot }
import ./rules/game { Game }
import ./rules/hint { Hint }
import ./rules/sitting { Sitting }

pub type Move =
  | turn(steps: Int)
  | flip
  | lay_down
  | put_back
  | set_aside
  | reorder(spot: Spot, place: Size)
  | turn_over
  | start_again
  | hint
  | undo
  | redo

// The game as a move leaves it, before it's timed or judged.
pub data Outcome { game: Game, held: Spot?, hint: Hint? = none }

// What Undo brings back. A hint that was taken or a wrong join that was seen isn't part of it.
data Position { arrangement: Arrangement, held: Spot? }

data MadeMove { move: Move, hint: Hint? }

// What a tab remembers of its own moves. `latest` is the one that the player has just made, unless
// they have picked up a slice since.
pub type Trail { history: undo.History<Position>, latest: MadeMove? = none }

pub fn Trail.new() -> Trail { Trail { history: undo.History<Position>.new() } }

pub fn Trail.latest_hint(self) -> Hint? { (try @latest).hint }

pub fn Trail.note_pick_up(edit self) { @latest = none }

// Whether the player has what it takes to try this move.
pub fn Trail.allows(self, move: Move, from: Sitting) -> Bool {
  match move {
    :turn(_) | :flip | :lay_down | :put_back => from.held is not none
    :set_aside => not from.game.arrangement.stacked.is_empty()
    :reorder(_, _) | :turn_over | :start_again | :hint => true
    :undo => @history.can_undo()
    :redo => @history.can_redo()
  }
}

// Returns none if the move comes to nothing, as a hint does in a whole cheese.
pub fn Trail.carry_out(edit self, move: Move, from: Sitting) -> Outcome? {
  after = try @take_step(move, from)
  @latest = MadeMove { move, hint: after.hint }
  after
}

// Most dropped moves still count for Undo and Redo. README.md asks whether they should.
pub fn Trail.note_dropped(edit self, move: Move, from: Sitting) {
  if move is not :hint | :start_again { _ = @take_step(move, from) }
}

// Works out a move, and brings Undo's steps up to date with it.
fn Trail.take_step(edit self, move: Move, from: Sitting) -> Outcome? {
  after = try work_out(move, from, edit @history)

  // Only a change to the slices is a step, and turns that follow one another are a single step.
  is_new_step = match move {
    :turn(_) => @latest?.move is not some(:turn(_))
    :undo | :redo => false
    else => after.game.arrangement != from.game.arrangement
  }

  if is_new_step { @history.record(Position.of(from)) }
  after
}

fn work_out(move: Move, from: Sitting, edit history: undo.History<Position>) -> Outcome? {
  var position = Position.of(from)
  match move {
    :turn(steps) => position.arrangement.turn(try from.held, steps)
    :flip => position.arrangement.flip(try from.held)
    :lay_down => position.lay_down(try from.held)
    :put_back => position.put_back(try from.held)
    :set_aside => position.set_aside()
    :reorder(spot, place) => position.arrangement.put(spot, place)
    :turn_over => position.arrangement.turn_over()
    :start_again => return started_again(from.game)
    :hint => return helped(from.game)
    :undo => history.undo(edit position)
    :redo => history.redo(edit position)
  }

  var game = copy from.game
  game.rearrange(position.arrangement)
  Outcome { game, held: position.held }
}

fn Position.of(sitting: Sitting) -> Position {
  Position { arrangement: sitting.game.arrangement, held: sitting.held }
}

// Lets go of what's in hand, which goes on top of the stack unless it's in the stack already.
fn Position.lay_down(edit self, spot: Spot) {
  if not @arrangement.stacked.has(spot) { @arrangement.put(spot, @arrangement.stacked.size) }
  @held = none
}

fn Position.put_back(edit self, spot: Spot) {
  @arrangement.take_off(spot)
  @held = none
}

// Lifts the stack from the held slice up, and lets go. If that isn't stacked, it lifts all of it.
fn Position.set_aside(edit self) {
  place = @arrangement.stacked.find_where(spot => @held == spot)
  @arrangement.set_aside(place else 0)
  if place is not none { @held = none }
}

fn started_again(take game: Game) -> Outcome {
  game.start_again()
  Outcome { game, held: none }
}

// The slice that the hint placed stays in hand, so that the player can see how it fits.
fn helped(take game: Game) -> Outcome? {
  hint = try game.take_hint()
  placed = match hint {
    :start(end) => end
    :join(upper, _) => upper
  }

  Outcome { game, held: if game.arrangement.is_solved() { none } else { placed }, hint }
}
