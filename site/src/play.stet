// The game that's being played, and what the player can do to it.
import extra/undo
import ./clock
import ./rules/arrangement { Arrangement, Spot }
import ./rules/game { Game }
import ./rules/hint { Hint }
import ./rules/level { Label }
import ./rules/maker
import ./rules/piece { wrong_joins }
import ./rules/sitting { Sitting }
import ./saving
import ./sound

// What Undo brings back. A hint that was taken or a wrong join that was seen isn't part of it.
data Position { arrangement: Arrangement, held: Spot? }

// This stands in until the address has named a cheese.
const first_label = Label { level: :mild, batch: 1 }

var sitting = Sitting(Game(first_label), none)
pub live current = @sitting.game

// The slice that's on the board. It may be from the grass or in the stack, and if it's in a pile,
// all of that is in hand.
pub live held = @sitting.held
pub live in_hand: List<Spot> = if @held is some(spot) { @arrangement.handful(spot) } else { [] }

// The hint that was just given, until the player does something else.
pub var last_hint: Hint? = none

pub var history = undo.History<Position>.new()
var is_turning = false

pub live label = @current.label
pub live cheese = maker.make(@label)
pub live arrangement = @current.arrangement
pub live is_held_stacked = @held is some(spot) and @arrangement.stacked.has(spot)

// The slice that's under the held one, or the top of the stack if none is held.
pub live below = if @held is some(spot) {
  @arrangement.neighbor_below(spot)
} else {
  @arrangement.stacked.last()
}

pub live is_lit = @sitting.is_lit()

// Each slice that doesn't fit the one below it, from the bottom up.
pub live wrong_spots = wrong_joins(@arrangement.stack()).map(place => @arrangement.stacked[place])

// Once the lamp has shown a wrong join, they all stay marked, to help with the mending.
pub live marked_spots: List<Spot> = if @is_lit or @current.has_been_wrong {
  @wrong_spots
} else {
  []
}

pub fn open(named: Label) {
  saving.catch_up()
  opened = saving.album.game(named) else Game(named)
  @sitting = Sitting(opened, none)
  clock.restart()
  forget_moves()

  // Opening a full stack turns the lamp on, which may have judged it.
  if @current != opened { saving.save(@current) }
}

// If another tab has played on with this cheese, this one follows, and so won't undo its work.
pub fn follow_other_tab() {
  latest = saving.album.game(@label) else return
  if latest.arrangement != @arrangement { forget_moves() }
  if latest != @current { clock.restart() }
  @sitting.follow(latest)
}

fn forget_moves() {
  @last_hint = none
  @history.clear()
  @is_turning = false
}

pub fn pick_up(spot: Spot) {
  if @in_hand.has(spot) { return }
  saving.catch_up()
  @sitting = Sitting(clock.counted(@current), spot)
  @last_hint = none
  @is_turning = false

  // Looking through a cheese that has won doesn't make it the latest game.
  if @current.rosette is none { saving.save(@current) }
}

// Turns that follow one another are a single step to undo.
pub fn turn(steps: Int) {
  spot = @held else return
  var turned = position()
  if not @is_turning { @history.record(turned) }
  turned.arrangement.turn(spot, steps)
  go_to(turned, is_turn: true)
  sound.make(:tick)
}

pub fn flip() {
  spot = @held else return
  change(it => it.arrangement.flip(spot))
  sound.make(:flip)
}

// Lets go of what's in hand, which goes on top of the stack unless it's in the stack already.
pub fn lay_down() {
  spot = @held else return
  change(it => {
    if not it.arrangement.stacked.has(spot) {
      it.arrangement.put(spot, it.arrangement.stacked.size)
    }

    it.held = none
  })
}

pub fn put_back() {
  spot = @held else return
  change(it => {
    it.arrangement.take_off(spot)
    it.held = none
  })
}

// Lifts the stack from the held slice up, and lets go. If that isn't stacked, it lifts all of it.
pub fn set_aside() {
  if @arrangement.stacked.is_empty() { return }
  place = @arrangement.stacked.find_where(spot => @held == spot)
  change(it => {
    it.arrangement.set_aside(place else 0)
    if place is not none { it.held = none }
  })
}

pub fn move(spot: Spot, place: Size) { change(it => it.arrangement.put(spot, place)) }

pub fn turn_over() { change(it => it.arrangement.turn_over()) }

pub fn start_again() {
  if was_overtaken() { return }
  var scattered = copy @current
  scattered.start_again()
  @history.record(position())
  finish_move(scattered, none, is_fresh_start: true)
}

// The slice that the hint placed stays in hand, so that the player can see how it fits.
pub fn take_hint() {
  if was_overtaken() { return }
  var helped = copy @current
  given = helped.take_hint() else return
  spot = match given {
    :start(end) => end
    :join(upper, _) => upper
  }

  @history.record(position())
  finish_move(helped, if helped.arrangement.is_solved() { none } else { spot }, hint: given)
}

pub fn step_back() {
  var earlier = position()
  if @history.undo(edit earlier) { go_to(earlier) }
}

pub fn step_forward() {
  var later = position()
  if @history.redo(edit later) { go_to(later) }
}

fn position() -> Position { Position { arrangement: @arrangement, held: @held } }

// Only a change to the slices themselves is a step to undo.
fn change(make_change: fn(edit Position)) {
  var changed = position()
  make_change(edit changed)
  if changed.arrangement != @arrangement { @history.record(position()) }
  go_to(changed)
}

fn go_to(position_after: Position, is_turn: Bool = false) {
  if was_overtaken() { return }
  var moved = copy @current
  moved.rearrange(position_after.arrangement)
  finish_move(moved, position_after.held, is_turn: is_turn)
}

// If another tab has just played on, this one follows it, and a move made here is out of date.
// Picking up a slice there only adds to the time, so it overtakes nothing.
fn was_overtaken() -> Bool {
  known = copy @current
  saving.catch_up()
  not @current.is_same_but_for_time(known)
}

// Every move ends here.
fn finish_move(
  moved: Game,
  now_held: Spot?,
  hint: Hint? = none,
  is_turn: Bool = false,
  is_fresh_start: Bool = false,
) {
  was_lit = @is_lit
  if moved.arrangement.stacked != @arrangement.stacked { sound.make(:thud) }

  @sitting = Sitting(clock.counted(moved), now_held)
  @last_hint = hint
  @is_turning = is_turn
  if @is_lit and not was_lit {
    sound.make(if @arrangement.is_solved() { :fanfare } else { :groan })
  }

  // A fresh start never pushes out another cheese's game. With no save, it opens scattered anyway.
  if not is_fresh_start or saving.album.has_room_for(@label) { saving.save(@current) }
}
