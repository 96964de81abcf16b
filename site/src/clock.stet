// Measures the time that's spent on a game.
import ./rules/game { Game }

// Each moment before this has been counted, here or in another tab, or was part of a break.
var counted_until = Clock.now()

// Leaves out the time that hasn't been counted yet.
pub fn restart() { @counted_until = Clock.now() }

// Adds the time that hasn't been counted yet to this game.
pub fn counted(take game: Game) -> Game {
  now = Clock.now()
  game.pass_time((now - @counted_until).ms())
  @counted_until = now
  game
}

// Back from another site may bring the page out of the browser's cache, without opening it again.
task end_break {
  loop {
    await Window.wait_for(["pageshow"])
    restart()
  }
}
