// The page's address, which says which cheese is open. Going to a cheese only changes the address.
import router
import ./play
import ./rules/level { Label, Level, max_batch }
import ./saving

// The cheese that the address names. Without one, the page shows its first screen.
pub live wanted = Label.from_code(router.query("cheese") else "")

task follow_address {
  restart on @wanted

  play.open(@wanted else return)
}

pub fn visit(chosen: Label) { router.push("?cheese={chosen.code()}") }

pub fn start_or_resume(level: Level) {
  if saving.album.unfinished(level) is some(unfinished) {
    visit(unfinished.label)
  } else {
    start_new(level)
  }
}

// The batch is chosen at random from those that aren't open and have no saved game.
pub fn start_new(level: Level) {
  loop {
    fresh = Label { level, batch: 1 + Random.below(max_batch) }
    if fresh != play.label and saving.album.game(fresh) is none { return visit(fresh) }
  }
}
