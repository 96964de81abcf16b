import ./level { Label }
import ./maker

type Move = put(u8, u8) | take_off(u8) | turn(u8, i8) | flip(u8) | turn_over | hint

fn after_moves(label: Label, moves: [Move]) -> Arrangement {
  var arrangement = maker.scatter(label)
  count = arrangement.slice_count()
  for move in moves {
    match move {
      :put(spot, place) => arrangement.put(Int(spot) % count, Int(place) % count)
      :take_off(spot) => arrangement.take_off(Int(spot) % count)
      :turn(spot, steps) => arrangement.turn(Int(spot) % count, steps)
      :flip(spot) => arrangement.flip(Int(spot) % count)
      :turn_over => arrangement.turn_over()
      :hint => _ = give_hint(edit arrangement)
    }
  }

  arrangement
}

fn sound_slices(arrangement: Arrangement) -> Int {
  wrong_joins(arrangement.stack()).first() else arrangement.stacked.size
}

test "from any muddle, each hint gets further, and they finish the cheese" (
  label: Label,
  moves: List<Move>,
) {
  var arrangement = after_moves(label, moves)
  while not arrangement.is_solved() {
    before = sound_slices(arrangement)
    hint = give_hint(edit arrangement) else panic("there was no hint")
    expect sound_slices(arrangement) > before
    if hint is :join(upper, lower) { expect arrangement.neighbor_below(upper) == lower }
  }

  solved = copy arrangement
  expect give_hint(edit arrangement) is none and arrangement == solved
}

test "a stack that ends in wax is turned over, and what lay on the wax is taken off" {
  slices: List<u8> = [0, 1, 2]
  var arrangement = Arrangement.loose(slices.map(slice => Piece { slice })) else panic("it's valid")
  arrangement.put(2, 0)
  arrangement.put(0, 1)
  expect give_hint(edit arrangement) == Hint.join(upper: 1, lower: 2)
  expect arrangement.stack()
    == [Piece { slice: 2, is_flipped: true }, Piece { slice: 1, is_flipped: true }]
}
