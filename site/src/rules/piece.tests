fn upright(slices: [SliceId]) -> List<Piece> { slices.map(slice => Piece { slice, turn: 5 }) }

test "the cheese is whole either way up" {
  stack = upright([0, 1, 2])
  expect is_whole(stack, 3)
  expect is_whole(stack.reversed().map(piece => piece.flipped()), 3)
}

test "its mirror image isn't the cheese" {
  stack = upright([0, 1, 2])
  expect wrong_joins(stack.reversed()) == [1, 2]
  expect wrong_joins(stack.map(piece => piece.flipped())) == [1, 2]
}

test "rind doesn't join to rind" { expect wrong_joins(upright([1, 2, 0])) == [2] }

test "a slice that's a notch out spoils both of its joins" {
  var stack = upright([0, 1, 2, 3])
  stack[1] = stack[1].turned(1)
  expect wrong_joins(stack) == [1, 2]
}

test "a cheese with a slice missing isn't whole" {
  expect not is_whole(upright([0, 1]), 3)
  expect not is_whole([], 3)
}

test "flips and turns can be taken back" (piece: Piece, steps: i32) {
  expect piece.flipped().flipped() == piece
  expect piece.turned(steps).turned(-Int(steps)) == piece
  expect piece.turned(notches) == piece
}
