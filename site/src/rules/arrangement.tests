import json

// The spots hold slices 2, 0, 3 and 1, all lying as they were cut.
fn four_slices() -> Arrangement {
  slices: List<SliceId> = [2, 0, 3, 1]
  Arrangement.loose(slices.map(slice => Piece { slice })) else panic("they're each slice once")
}

fn stacked_from(spots: [Spot]) -> Arrangement {
  var arrangement = four_slices()
  for place, spot in spots { arrangement.put(spot, place) }
  arrangement
}

test "pieces that repeat or skip a slice are refused" {
  expect Arrangement.loose([Piece { slice: 0 }, Piece { slice: 0 }]) is none
  expect Arrangement.loose([Piece { slice: 0 }, Piece { slice: 2 }]) is none
  expect Arrangement.loose([]) is none
}

test "the slices in their order are solved, and still are when turned round or over" {
  var arrangement = stacked_from([1, 3, 0, 2])
  expect arrangement.is_solved()
  arrangement.turn(1, 7)
  expect arrangement.is_solved()
  arrangement.turn_over()
  expect arrangement.is_solved() and arrangement.stacked == [2, 0, 3, 1]
}

test "a slice that's put in again is moved, and not doubled" {
  var arrangement = stacked_from([1, 3, 0])
  arrangement.put(1, 99)
  expect arrangement.stacked == [3, 0, 1]
  arrangement.put(0, 0)
  expect arrangement.stacked == [0, 3, 1]
}

test "a turn carries the slices above, and leaves those below and those on the grass" {
  var arrangement = stacked_from([1, 3, 0])
  arrangement.turn(3, -2)
  expect arrangement.pieces.map(piece => Int(piece.turn)) == [22, 0, 0, 22]
  arrangement.turn(2, 1)
  expect arrangement.pieces.map(piece => Int(piece.turn)) == [22, 0, 1, 22]
}

test "a loose slice is held over the top of the stack" {
  arrangement = stacked_from([1, 3])
  expect arrangement.neighbor_below(0) == 3
  expect arrangement.neighbor_below(3) == 1
  expect arrangement.neighbor_below(1) is none
  expect four_slices().neighbor_below(0) is none
}

test "slices are set aside in their order, and one alone is just loose" {
  var arrangement = stacked_from([1, 3, 0, 2])
  arrangement.set_aside(3)
  expect arrangement.stacked == [1, 3, 0] and arrangement.piles.is_empty()
  arrangement.set_aside(1)
  expect arrangement.stacked == [1] and arrangement.piles == [[3, 0]]
  expect arrangement.handful(0) == [3, 0] and arrangement.handful(2) == [2]
  expect arrangement.pieces == four_slices().pieces
}

test "a pile is turned, flipped and stacked as a whole, by any of its slices" {
  var arrangement = stacked_from([1, 3, 0, 2])
  arrangement.set_aside(2)
  arrangement.set_aside(0)
  arrangement.turn(each(0, 2), 5)
  expect arrangement.pieces.map(piece => Int(piece.turn)) == [5, 0, 5, 0]
  arrangement.flip(each(0, 2))
  expect arrangement.piles == [[2, 0], [1, 3]]
  expect arrangement.pieces.map(piece => piece.is_flipped) == [true, false, true, false]
  arrangement.put(each(0, 2), 0)
  expect arrangement.stacked == [2, 0] and arrangement.piles == [[1, 3]]
  arrangement.flip(1)
  arrangement.turn(3, -5)
  arrangement.put(1, 2)
  expect arrangement.is_solved() and arrangement.piles.is_empty()
}

test "saved piles are read only if each slice is there once" {
  text = json.encode(stacked_from([1]))
  saved_with = text.replace(`"piles":[]`, `"piles":[[3,0]]`)
  expect json.try_decode<Arrangement>(saved_with)?.piles == some([[3, 0]])
  for piles in ["[[3,1]]", "[[3,3]]", "[[3,0],[0,2]]", "[[3,4]]", "[[3,-1]]", "[[3]]", "[[]]"] {
    expect json.try_decode<Arrangement>(text.replace(`"piles":[]`, `"piles":` + piles)) is none
  }
}
