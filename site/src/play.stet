// The game that's being played. It changes when a cheese is opened, when another tab plays on, when
// a slice is picked up, and when a move is made.
import ./clock
import ./moves { Move, Trail }
import ./rules/arrangement { Spot }
import ./rules/game { Game }
import ./rules/level { Label }
import ./rules/maker
import ./rules/piece { Piece, wrong_joins }
import ./rules/sitting { Sitting }
import ./saving
import ./sound

// This stands in until the address has named a cheese.
const first_label = Label { level: :mild, batch: 1 }

var sitting = Sitting(Game(first_label), none)
var trail = Trail()

pub live current = @sitting.game

// The slice that's on the board. It may be from the grass or in the stack, and if it's in a pile,
// all of that is in hand.
pub live held = @sitting.held
pub live in_hand: List<Spot> = if @held is some(spot) { @arrangement.handful(spot) } else { [] }

// The hint that was just given, until the player does something else.
pub live last_hint = @trail.latest_hint()

pub live label = @current.label
pub live cheese = maker.make(@label)
pub live arrangement = @current.arrangement
pub live is_held_stacked = @held is some(spot) and @arrangement.stacked.has(spot)

// The slice that's under the held one, or the top of the stack if none is held.
pub live below = if @held is some(spot) {
  @arrangement.neighbor_below(spot)
} else {
  @arrangement.stacked.last()
}

pub fn piece_at(spot: Spot?) -> Piece? { @arrangement.pieces[try spot] }

pub live is_lit = @sitting.is_lit()

// Each slice that doesn't fit the one below it, from the bottom up.
pub live wrong_spots = wrong_joins(@arrangement.stack()).map(place => @arrangement.stacked[place])

// Once the lamp has shown a wrong join, they all stay marked, to help with the mending.
pub live marked_spots: List<Spot> = if @is_lit or @current.has_been_wrong {
  @wrong_spots
} else {
  []
}

pub fn open(named: Label) {
  saving.catch_up()
  opened = saving.album.game(named) else Game(named)
  @sitting = Sitting(opened, none)
  clock.restart()
  @trail = Trail()

  // Opening a full stack turns the lamp on, which may have judged it.
  if @current != opened { saving.save(@current) }
}

// If another tab has played on with this cheese, this one follows, and so won't undo its work.
pub fn follow_other_tab() {
  latest = saving.album.game(@label) else return
  if latest.arrangement != @arrangement { @trail = Trail() }
  if latest != @current { clock.restart() }
  @sitting.follow(latest)
}

pub fn pick_up(spot: Spot) {
  if @in_hand.has(spot) { return }
  saving.catch_up()
  @sitting = Sitting(clock.counted(@current), spot)
  @trail.note_pick_up()

  // Looking through a cheese that has won doesn't make it the latest game.
  if @current.rosette is none { saving.save(@current) }
}

pub fn can_make(move: Move) -> Bool { @trail.allows(move, @sitting) }

// Every move comes through here, from start to end.
pub fn make(move: Move) {
  if not can_make(move) { return }
  sound_handling(move)

  // If another tab has just played on, this one now follows it, and the move is out of date.
  // Picking up a slice there only adds to the time, so it doesn't count.
  before = copy @sitting
  saving.catch_up()
  if not @current.is_same_but_for_time(before.game) {
    if @arrangement == before.game.arrangement { @trail.note_dropped(move, before) }
    return
  }

  after = @trail.carry_out(move, @sitting) else return
  @sitting = Sitting(clock.counted(after.game), after.held)
  sound_changes_since(before)

  // A fresh start never pushes out another cheese's game. With no save, it opens scattered anyway.
  if move is not :start_again or saving.album.has_room_for(@label) { saving.save(@current) }
}

fn sound_handling(move: Move) {
  if move is :turn(_) { sound.make(:tick) }
  if move is :flip { sound.make(:flip) }
}

fn sound_changes_since(before: Sitting) {
  if @arrangement.stacked != before.game.arrangement.stacked { sound.make(:thud) }
  if @is_lit and not before.is_lit() {
    sound.make(if @arrangement.is_solved() { :fanfare } else { :groan })
  }
}
