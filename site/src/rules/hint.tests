import ./level { Label }
import ./maker
import ./piece { Turn }

type Move = put(u8, u8) | take_off(u8) | turn(u8, i8) | flip(u8) | turn_over | hint

fn after_moves(label: Label, moves: [Move]) -> Arrangement {
  var arrangement = maker.scatter(label)
  count = arrangement.slice_count()
  for move in moves {
    match move {
      :put(spot, place) => arrangement.put(Int(spot) % count, Int(place) % count)
      :take_off(spot) => arrangement.take_off(Int(spot) % count)
      :turn(spot, steps) => arrangement.turn(Int(spot) % count, steps)
      :flip(spot) => arrangement.flip(Int(spot) % count)
      :turn_over => arrangement.turn_over()
      :hint => _ = give_hint(edit arrangement)
    }
  }

  arrangement
}

fn sound_slices(arrangement: Arrangement) -> Int {
  wrong_joins(arrangement.stack()).first() else arrangement.stacked.size
}

test "from any muddle, each hint gets further, and they finish the cheese" (
  label: Label,
  moves: List<Move>,
) {
  var arrangement = after_moves(label, moves)
  while not arrangement.is_solved() {
    before = sound_slices(arrangement)
    hint = give_hint(edit arrangement) else panic("there was no hint")
    expect sound_slices(arrangement) > before
    if hint is :join(upper, lower) { expect arrangement.neighbor_below(upper) == lower }
  }

  solved = copy arrangement
  expect give_hint(edit arrangement) is none and arrangement == solved
}

// Some neighboring slices that the player has joined rightly, and where they've put them.
data Block { size: u8, turn: Turn, is_flipped: Bool, is_on_top: Bool }

// The slices that no block takes are left on the grass.
fn stacked_in_blocks(label: Label, first_slice: u8, blocks: [Block]) -> Arrangement {
  count = label.level.slice_count
  var stack = List<Piece>()
  for block in blocks {
    var pieces = List<Piece>()
    for at in stack.size..min(stack.size + 1 + Int(block.size) % 4, count) {
      slice = (Int(first_slice) + at) % count
      pieces.push(Piece { slice, turn: block.turn, is_flipped: block.is_flipped })
    }

    if block.is_flipped { pieces.reverse() }
    stack = if block.is_on_top { stack + pieces } else { pieces + stack }
  }

  loose = maker.scatter(label).pieces.filter(piece => stack.all(it => it.slice != piece.slice))
  var arrangement = Arrangement.loose(stack + loose) else panic("it has each slice once")
  for spot in 0..stack.size { arrangement.put(spot, spot) }
  arrangement
}

// The cuts that have been closed up again.
fn joined_cuts(arrangement: Arrangement) -> List<Int> {
  stack = arrangement.stack()
  var cuts = List<Int>()
  for at in 1..stack.size {
    if fits(stack[at - 1], stack[at]) { cuts.push(stack[at].underside().cut) }
  }

  cuts
}

test "a hint adds a right join, spoils none, and takes no slice off the stack" (
  label: Label,
  first_slice: u8,
  blocks: List<Block>,
) {
  var arrangement = stacked_in_blocks(label, first_slice, blocks)
  while not arrangement.is_solved() {
    before = copy arrangement
    _ = give_hint(edit arrangement)
    expect joined_cuts(before).all(cut => joined_cuts(arrangement).has(cut))
    expect before.stacked.all(spot => arrangement.stacked.has(spot))
    expect before.stacked.is_empty() or joined_cuts(arrangement).size > joined_cuts(before).size
  }
}

test "a stack that ends in wax is turned over, and what lay on the wax stays on top" {
  slices: List<u8> = [0, 1, 2]
  var arrangement = Arrangement.loose(slices.map(slice => Piece { slice })) else panic("it's valid")
  arrangement.put(2, 0)
  arrangement.put(0, 1)
  expect give_hint(edit arrangement) == Hint.join(upper: 1, lower: 2)
  expect arrangement.stack() == [
    Piece { slice: 2, is_flipped: true },
    Piece { slice: 1, is_flipped: true },
    Piece { slice: 0 },
  ]
}
