import ./hint { give_hint }
import ./level { Batch }

fn mild(batch: Batch) -> Label { Label { level: :mild, batch } }

fn won(batch: Batch, ms: Int, with_hint: Bool = false) -> Game {
  var game = Game(mild(batch))
  if with_hint { _ = game.take_hint() }
  var arrangement = copy game.arrangement
  while give_hint(edit arrangement) is not none {}
  game.pass_time(ms)
  game.rearrange(arrangement)
  game.judge()
  game
}

test "the best result has the best rosette, and then the shortest time" {
  var album = Album {}
  album.keep(won(1, 5000, with_hint: true))
  album.keep(won(2, 90_000))
  album.keep(won(3, 60_000))
  album.keep(won(4, 70_000))
  album.keep(won(5, 1000, with_hint: true))
  expect album.bests == [Best { level: :mild, rosette: :gold, played_ms: 60_000 }]
  expect album.best(:nutty) is none
}

test "only the latest games are kept, each once, but a best result outlasts its game" {
  var album = Album {}
  album.keep(won(1, 5000))
  for batch in 2..=40 {
    album.keep(Game(mild(batch)))
    album.keep(Game(mild(batch)))
  }

  expect album.games.size == 24
    and album.game(mild(17)) is not none
    and album.game(mild(16)) is none
  expect album.best(:mild)?.played_ms == 5000
}

test "a game is offered to carry on only until it, or a later one of its kind, is won" {
  var album = Album {}
  album.keep(Game(mild(1)))
  expect album.unfinished(:mild)?.label == mild(1) and album.unfinished(:nutty) is none
  album.keep(won(2, 5000))
  expect album.unfinished(:mild) is none
}

test "a half-done Vintage can still be carried on after many Milds" {
  var album = Album {}, vintage = Game(Label { level: :vintage, batch: 1 })
  for _ in 0..6 { _ = vintage.take_hint() }
  album.keep(vintage)
  for batch in 1..=24 { album.keep(won(batch, 5000)) }
  expect album.unfinished(:vintage) == vintage
}

test "a saved game that repeats a slice, or is of another cheese, isn't read" {
  text = json.encode(won(1, 5000))
  expect json.try_decode<Game>(text) == won(1, 5000)
  expect json.try_decode<Game>(text.replace(`"slice":1`, `"slice":2`)) is none
  expect json.try_decode<Game>(text.replace(`"stacked":[`, `"stacked":[0,`)) is none
  expect json.try_decode<Game>(text.replace("mild", "nutty")) is none
}
