import json
import ./hint { give_hint }
import ./level { Label }

fn whole_but_not_judged() -> Game {
  var game = Game(Label { level: :mild, batch: 3 })
  var arrangement = copy game.arrangement
  while give_hint(edit arrangement) is not none {}
  game.rearrange(arrangement)
  game
}

test "a whole cheese wins when its last slice is let go, and not before" {
  holding = Sitting(whole_but_not_judged(), 2)
  expect not holding.is_lit() and holding.game.rosette is none
  let_go = Sitting(holding.game, none)
  expect let_go.is_lit() and let_go.game.rosette == :gold
}

test "a game that was saved whole with no rosette can still be read, and wins as it's opened" {
  saved = json.try_decode<Game>(json.encode(whole_but_not_judged())) else panic("it wasn't read")
  expect saved.rosette is none and Sitting(saved, none).game.rosette == :gold
}
