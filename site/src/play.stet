// The game that's being played, and what the player can do to it.
import router
import ./rules/arrangement { Spot }
import ./rules/level { Label }
import ./rules/maker
import ./rules/piece { wrong_joins }

const first_label = Label { level: :mild, batch: 1 }

pub live label = Label.from_code(router.query("cheese") else "") else first_label
pub live cheese = maker.make(@label)
pub var arrangement = maker.scatter(first_label)

// The slice that's on the board. It may be from the grass or in the stack.
pub var held: Spot? = none

pub live is_held_stacked = @held is some(spot) and @arrangement.stacked.has(spot)

// The slice that's under the held one, or the top of the stack if none is held.
pub live below = if @held is some(spot) {
  @arrangement.neighbor_below(spot)
} else {
  @arrangement.stacked.last()
}

// The light comes on whenever the last slice is let go.
pub live is_lit = @arrangement.is_full() and @held is none

// Each slice that doesn't fit the one below it, from the bottom up.
pub live wrong_spots = wrong_joins(@arrangement.stack()).map(place => @arrangement.stacked[place])

task follow_address {
  restart on @label

  @arrangement = maker.scatter(@label)
  @held = none
}

// The slices go by the letters of their spots, which say nothing about their order.
pub fn letter(spot: Spot) -> Text { "{Char(u8('A' + spot))}" }

pub fn pick_up(spot: Spot) { @held = spot }

pub fn turn(steps: Int) {
  spot = @held else return
  @arrangement.turn(spot, steps)
}

pub fn flip() {
  spot = @held else return
  @arrangement.flip(spot)
}

// Lets go of the held slice, which goes on top of the stack unless it's in the stack already.
pub fn lay_down() {
  spot = @held else return
  if not @is_held_stacked { @arrangement.put(spot, @arrangement.stacked.size) }
  @held = none
}

pub fn put_back() {
  spot = @held else return
  @arrangement.take_off(spot)
  @held = none
}

pub fn move(spot: Spot, place: Size) { @arrangement.put(spot, place) }

pub fn turn_over() { @arrangement.turn_over() }
