// What's kept between visits: the latest games, and the best result for each level.
import json { Json, RawJson }
import ./game { Game, Rosette }
import ./level { Label, Level }

const max_games = 24

pub data Best { level: Level, rosette: Rosette, played_ms: u32 }
pub Best is Json

// The game that was played last comes first.
pub data Album { games: List<Game> = [], bests: List<Best> = [] }
pub Album is Json { is_saved = true }

data UnreadAlbum { games: List<RawJson> = [], bests: List<RawJson> = [] }
UnreadAlbum is Json

// A game or a result that can't be read is left out, and doesn't take the others with it.
pub fn read_album(text: Str) -> Album? {
  if json.try_decode<Album>(text) is some(undamaged) { return undamaged }
  unread = try json.try_decode<UnreadAlbum>(text)
  Album {
    games: unread.games.filter_map(game => json.try_decode<Game>(game.text())),
    bests: unread.bests.filter_map(best => json.try_decode<Best>(best.text())),
  }
}

pub fn Album.game(self, label: Label) -> Game? { @games.first_where(game => game.label == label) }

pub fn Album.best(self, level: Level) -> Best? { @bests.first_where(best => best.level == level) }

// The latest game of this level, unless it was finished.
pub fn Album.unfinished(self, level: Level) -> Game? {
  latest = try latest_of(@games, level)
  if latest.rosette is none { latest } else { none }
}

// The half-done games that `unfinished` doesn't offer.
pub fn Album.earlier_games(self) -> List<Game> {
  // Every half-done game is offered, by its level's card or here, but not by both.
  claim every game in @games {
    if counts_as_half_done(game) { result.has(game) != (@unfinished(game.label.level) == game) }
  }

  // Nothing else is here, and the one that was played last comes first.
  claim every game in result { counts_as_half_done(game) }
  claim result == @games.filter(game => result.has(game))

  @games.filter(game => game.is_half_done() and @unfinished(game.label.level) != game)
}

// This is what "half done" means. It's written apart from `Game.is_half_done`, which it checks.
spec fn counts_as_half_done(game: Game) -> Bool {
  game.rosette is none and (game.arrangement.stacked.size > 0 or game.arrangement.piles.size > 0)
}

fn latest_of(games: [Game], level: Level) -> Game? {
  games.first_where(game => game.label.level == level)
}

pub fn Album.has_room_for(self, label: Label) -> Bool {
  claim if @games.size < 24 or (@games.size == 24 and @game(label) is not none) { result }

  @games.count(game => game.label != label) < max_games
}

pub fn Album.keep(edit self, played: Game) {
  claim @game(played.label) == played
  claim @games.size <= 24

  // A game that the first screen offers to carry on is never lost to one of another level.
  claim every level: Level {
    level == played.label.level or @unfinished(level) == (old self).unfinished(level)
  }

  // No game is dropped while there's room for it.
  claim if (old self).has_room_for(played.label) {
    every label: Label {
      label == played.label or @game(label) == (old self).game(label)
    }
  }

  // A half-done game is never dropped while one that isn't half done could go in its place.
  claim every game in old @games {
    if game.label != played.label and counts_as_half_done(game) and not @games.has(game) {
      only_half_done_can_go(@games)
    }
  }

  // A win always counts toward the best result, and no best result is ever lost or made worse.
  claim if played.rosette is some(rosette) {
    @has_at_least(played.label.level, rosette, played.played_ms)
  }

  claim every level: Level {
    if (old self).best(level) is some(best) { @has_at_least(level, best.rosette, best.played_ms) }
  }

  // Nor is one made up.
  claim every best in @bests {
    (old @bests).has(best)
      or (best.level == played.label.level
        and best.rosette == played.rosette
        and best.played_ms == played.played_ms)
  }

  @keep_game(played)
  @keep_best(played)
}

fn Album.keep_game(edit self, played: Game) {
  claim every level: Level {
    level == played.label.level or latest_of(@games, level) == latest_of(old @games, level)
  }

  // The proof needs to be told that only making room can touch another game.
  @games.retain(game => game.label != played.label)
  prove (old self).has_room_for(played.label) == (@games.size < max_games)
  @games.insert(0, played)
  prove every label: Label {
    label == played.label or @game(label) == (old self).game(label)
  }

  make_room(edit @games)
}

fn make_room(edit games: List<Game>) {
  claim games.size <= max_games and games.first() == (old games).first()
  claim every level: Level { latest_of(games, level) == latest_of(old games, level) }
  claim if old games.size <= max_games { games == old games }
  claim only_half_done_can_go(games) or keeps_half_done(games, old games)

  while games.size > max_games {
    invariant every level: Level { latest_of(games, level) == latest_of(old games, level) }
    invariant only_half_done_can_go(games) or keeps_half_done(games, old games)

    _ = games.remove(place_to_drop(games))
  }
}

// The game that goes is the oldest that isn't half done, or else the oldest. But the latest of
// each level always stays.
fn place_to_drop(games: [Game]) -> Int {
  claim 0 < result < games.size
  claim any later in 0..result { games[later].label.level == games[result].label.level }
  claim only_half_done_can_go(games) or not counts_as_half_done(games[result])

  can_go = List
    .filled_by(games.size, at => at)
    .filter(at => games[..at].any(later => later.label.level == games[at].label.level))
  can_go.last_where(at => not games[at].is_half_done())
    else can_go.last()
    else panic("there's room for a game of each level")
}

// Each of these games is half done, or has to stay as the latest of its level. Only then may a
// half-done game be dropped, since no other could go in its place.
spec fn only_half_done_can_go(games: [Game]) -> Bool {
  every game in games {
    counts_as_half_done(game) or latest_of(games, game.label.level) == game
  }
}

spec fn keeps_half_done(games: [Game], before: [Game]) -> Bool {
  every game in before { games.has(game) or not counts_as_half_done(game) }
}

// A game that has won takes the place of its level's best result, if it beats it.
fn Album.keep_best(edit self, played: Game) {
  rosette = played.rosette else return
  won = Best { level: played.label.level, rosette, played_ms: played.played_ms }
  if @best(won.level) is some(best) and not won.beats(best) { return }
  @bests.retain(other => other.level != won.level)
  @bests.push(won)
}

spec fn Album.has_at_least(self, level: Level, rosette: Rosette, played_ms: u32) -> Bool {
  best = @best(level) else return false
  if best.rosette == rosette {
    best.played_ms <= played_ms
  } else {
    best.rosette == :gold or rosette == :bronze
  }
}

// A better rosette counts for more than any time.
fn Best.beats(self, other: Best) -> Bool {
  (Int(@rosette), @played_ms) < (Int(other.rosette), other.played_ms)
}
