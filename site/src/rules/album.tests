import random
import ./hint { give_hint }
import ./level { Batch }

fn mild(batch: Batch) -> Label { Label { level: :mild, batch } }

fn won(batch: Batch, ms: Int, with_hint: Bool = false) -> Game {
  var game = Game(mild(batch))
  if with_hint { _ = game.take_hint() }
  var arrangement = copy game.arrangement
  while give_hint(edit arrangement) is not none {}
  game.pass_time(ms)
  game.rearrange(arrangement)
  game.judge()
  game
}

test "the best result has the best rosette, and then the shortest time" {
  var album = Album {}
  album.keep(won(1, 5000, with_hint: true))
  album.keep(won(2, 90_000))
  album.keep(won(3, 60_000))
  album.keep(won(4, 70_000))
  album.keep(won(5, 1000, with_hint: true))
  expect album.bests == [Best { level: :mild, rosette: :gold, played_ms: 60_000 }]
  expect album.best(:nutty) is none
}

test "only the latest games are kept, each once, but a best result outlasts its game" {
  var album = Album {}
  album.keep(won(1, 5000))
  for batch in 2..=40 {
    album.keep(Game(mild(batch)))
    album.keep(Game(mild(batch)))
  }

  expect album.games.size == 24
    and album.game(mild(17)) is not none
    and album.game(mild(16)) is none
  expect album.best(:mild)?.played_ms == 5000
}

test "a game is offered to carry on only until it, or a later one of its level, is won" {
  var album = Album {}
  album.keep(Game(mild(1)))
  expect album.unfinished(:mild)?.label == mild(1) and album.unfinished(:nutty) is none
  album.keep(won(2, 5000))
  expect album.unfinished(:mild) is none
}

test "a half-done Vintage can still be carried on after many Milds" {
  var album = Album {}, vintage = Game(Label { level: :vintage, batch: 1 })
  for _ in 0..6 { _ = vintage.take_hint() }
  album.keep(vintage)
  for batch in 1..=24 { album.keep(won(batch, 5000)) }
  expect album.unfinished(:vintage) == vintage
}

type Progress = untouched | stacked | piled | finished

fn game_at(label: Label, progress: Progress) -> Game {
  var game = Game(label)
  var arrangement = copy game.arrangement
  match progress {
    :untouched => {}
    :stacked => arrangement.put(0, 0)
    :piled => {
      for spot in 0..2 { arrangement.put(spot, spot) }
      arrangement.set_aside(0)
    }
    :finished => while give_hint(edit arrangement) is not none {}
  }

  game.rearrange(arrangement)
  game.judged()
}

// The model lists its games from the oldest. Each seed has its own share of half-done games, so
// that some albums are full of them. Most games are Milds, so the others' latest grow old.
test "a full album drops the oldest that isn't half done, or else the oldest, but no level's latest" {
  seed = each(0..=10)
  var draw = random.new(seed), album = Album {}, model = List<(Label, Progress)>()
  for _ in 0..150 {
    level = if draw.below(8) == 0 { Level.all[draw.below(4)] } else { Level.mild }
    label = Label { level, batch: 1 + draw.below(60) }
    choices: List<Progress> = if draw.below(10) < seed {
      [:stacked, :piled]
    } else {
      [:untouched, :finished]
    }

    progress = choices[draw.below(2)]
    album.keep(game_at(label, progress))

    model.retain(kept => kept.0 != label)
    model.push((label, progress))
    if model.size == 25 {
      spares = model.filter(kept => model.last_where(it => it.0.level == kept.0.level) != kept)
      dropped = spares.first_where(spare => spare.1 is :untouched | :finished) else spares[0]
      model.retain(kept => kept != dropped)
    }

    expect album.games.map(game => game.label).reversed() == model.map(kept => kept.0)
  }
}

test "a saved game that repeats a slice, or is of another cheese, isn't read" {
  text = json.encode(won(1, 5000))
  expect json.try_decode<Game>(text) == won(1, 5000)
  expect json.try_decode<Game>(text.replace(`"slice":1`, `"slice":2`)) is none
  expect json.try_decode<Game>(text.replace(`"stacked":[`, `"stacked":[0,`)) is none
  expect json.try_decode<Game>(text.replace("mild", "nutty")) is none
}
