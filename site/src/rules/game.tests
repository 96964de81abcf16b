const label = Label { level: :mild, batch: 3 }

fn solved() -> Arrangement {
  var arrangement = maker.scatter(label)
  while give_hint(edit arrangement) is not none {}
  arrangement
}

fn judged(edit game: Game, take arrangement: Arrangement) -> Rosette? {
  game.rearrange(arrangement)
  game.judge()
  game.rosette
}

test "a cheese that's right first time wins gold, and keeps it when it's taken apart" {
  var game = Game(label)
  expect judged(edit game, maker.scatter(label)) is none
  expect judged(edit game, solved()) == :gold
  _ = judged(edit game, maker.scatter(label))
  _ = game.take_hint()
  expect judged(edit game, solved()) == :gold
}

test "a cheese that had to be mended wins silver" {
  var game = Game(label), wrong = solved()
  wrong.flip(0)
  expect judged(edit game, wrong) is none
  expect judged(edit game, solved()) == :silver
}

test "a hint makes it bronze" {
  var game = Game(label)
  _ = game.take_hint()
  expect judged(edit game, solved()) == :bronze
}

test "the clock leaves out long breaks and jumps backward, and stops at the finish" {
  var game = Game(label)
  for ms in [7000, 3_600_000, -5000] { game.pass_time(ms) }
  _ = judged(edit game, solved())
  game.pass_time(9000)
  expect minutes_and_seconds(game.played_ms) == "2:07"
}

test "starting again scatters the slices as at first, and forgets nothing else" {
  var game = Game(label), wrong = solved()
  expect not game.can_start_again()
  wrong.flip(0)
  _ = game.take_hint()
  game.pass_time(7000)
  _ = judged(edit game, wrong)
  _ = judged(edit game, solved())
  expect game.can_start_again()

  game.start_again()
  expect game.arrangement == Game(label).arrangement and not game.can_start_again()
  expect game.has_had_hint and game.has_been_wrong
  expect game.played_ms == 7000 and game.rosette == :bronze
}

test "a stack or a pile can be started again, even if no slice has been turned or flipped" {
  var game = Game(label), arrangement = maker.scatter(label)
  for spot in [0, 1] { arrangement.put(spot, 0) }
  game.rearrange(arrangement)
  expect game.can_start_again()
  arrangement.set_aside(0)
  game.rearrange(arrangement)
  expect game.can_start_again()
}
