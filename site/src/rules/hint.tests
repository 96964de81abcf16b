import ./level { Label }
import ./maker
import ./piece { Turn, wrong_joins }

type Move = put(u8, u8) | take_off(u8) | turn(u8, i8) | flip(u8) | turn_over | set_aside(u8) | hint

fn make_move(edit arrangement: Arrangement, move: Move) {
  count = arrangement.slice_count()
  match move {
    :put(spot, place) => arrangement.put(Int(spot) % count, Int(place) % count)
    :take_off(spot) => arrangement.take_off(Int(spot) % count)
    :turn(spot, steps) => arrangement.turn(Int(spot) % count, steps)
    :flip(spot) => arrangement.flip(Int(spot) % count)
    :turn_over => arrangement.turn_over()
    :set_aside(place) => arrangement.set_aside(Int(place) % (arrangement.stacked.size + 1))
    :hint => _ = give_hint(edit arrangement)
  }
}

fn after_moves(label: Label, moves: [Move]) -> Arrangement {
  var arrangement = maker.scatter(label)
  for move in moves { make_move(edit arrangement, move) }
  arrangement
}

fn joined_at_bottom(arrangement: Arrangement) -> Int {
  wrong_joins(arrangement.stack()).first() else arrangement.stacked.size
}

test "from any muddle, each hint gets further, and they finish the cheese" (
  label: Label,
  moves: List<Move>,
) {
  var arrangement = after_moves(label, moves)
  while not arrangement.is_solved() {
    before = joined_at_bottom(arrangement)
    hint = give_hint(edit arrangement) else panic("there was no hint")
    expect joined_at_bottom(arrangement) > before
    if hint is :join(upper, lower) { expect arrangement.neighbor_below(upper) == lower }
  }

  solved = copy arrangement
  expect give_hint(edit arrangement) is none and arrangement == solved
}

// Some neighboring slices that the player has joined rightly, and where they've put them.
data Block { size: u8, turn: Turn, is_flipped: Bool, is_on_top: Bool }

// The slices that no block takes are left on the grass.
fn stacked_in_blocks(label: Label, first_slice: u8, blocks: [Block]) -> Arrangement {
  count = label.level.slice_count
  var stack = List<Piece>()
  for block in blocks {
    var pieces = List<Piece>()
    for at in stack.size..min(stack.size + 1 + Int(block.size) % 4, count) {
      slice = (Int(first_slice) + at) % count
      pieces.push(Piece { slice, turn: block.turn, is_flipped: block.is_flipped })
    }

    if block.is_flipped { pieces.reverse() }
    stack = if block.is_on_top { stack + pieces } else { pieces + stack }
  }

  loose = maker.scatter(label).pieces.filter(piece => stack.all(it => it.slice != piece.slice))
  var arrangement = Arrangement.loose(stack + loose) else panic("it has each slice once")
  for spot in 0..stack.size { arrangement.put(spot, spot) }
  arrangement
}

// The cuts that have been closed up again, in the stack or in a pile.
fn joined_cuts(arrangement: Arrangement) -> List<Int> {
  var cuts = List<Int>()
  for spots in arrangement.piles + [arrangement.stacked] {
    pieces = arrangement.pieces_at(spots)
    for at in 1..pieces.size {
      if fits(pieces[at - 1], pieces[at]) { cuts.push(pieces[at].underside().cut) }
    }
  }

  cuts
}

test "a hint adds a right join, spoils none, and takes no slice off the stack" (
  label: Label,
  first_slice: u8,
  blocks: List<Block>,
  pile_sizes: List<u8>,
) {
  var arrangement = stacked_in_blocks(label, first_slice, blocks)
  for size in pile_sizes {
    arrangement.set_aside(max(0, arrangement.stacked.size - Int(size) % 13))
  }

  while not arrangement.is_solved() {
    before = copy arrangement
    _ = give_hint(edit arrangement)
    expect joined_cuts(before).all(cut => joined_cuts(arrangement).has(cut))
    expect before.stacked.all(spot => arrangement.stacked.has(spot))
    expect before.stacked.is_empty() or joined_cuts(arrangement).size > joined_cuts(before).size
  }
}

test "a stack that ends in wax is turned over, and what lay on the wax stays on top" {
  slices: List<u8> = [0, 1, 2]
  var arrangement = Arrangement.loose(slices.map(slice => Piece { slice })) else panic("it's valid")
  arrangement.put(2, 0)
  arrangement.put(0, 1)
  expect give_hint(edit arrangement) == Hint.join(upper: 1, lower: 2)
  expect arrangement.stack() == [
    Piece { slice: 2, is_flipped: true },
    Piece { slice: 1, is_flipped: true },
    Piece { slice: 0 },
  ]
}

test "an end that fits the next slice as soon as it's turned over stays at the bottom" {
  pieces = [Piece { slice: 0, is_flipped: true }, Piece { slice: 1 }, Piece { slice: 2 }]
  var arrangement = Arrangement.loose(pieces) else panic("it's valid")
  for spot in 0..2 { arrangement.put(spot, spot) }
  expect give_hint(edit arrangement) == Hint.join(upper: 1, lower: 0)
  expect arrangement.stack() == [Piece { slice: 0 }, Piece { slice: 1 }]
}

test "a block from the middle of a pile leaves two piles, even if they'd fit each other" {
  slices: List<u8> = [0, 1, 2, 3, 4, 5, 6]
  var arrangement = Arrangement.loose(slices.map(slice => Piece { slice })) else panic("it's valid")
  for place, spot in [3, 4, 1, 2, 5, 6] { arrangement.put(spot, place) }
  arrangement.set_aside(0)
  arrangement.flip(1)
  arrangement.turn(1, 5)
  arrangement.put(0, 0)
  expect give_hint(edit arrangement) == Hint.join(upper: 1, lower: 0)
  expect arrangement.stack() == [Piece { slice: 0 }, Piece { slice: 1 }, Piece { slice: 2 }]
  expect arrangement.piles == [[6, 5], [4, 3]]
  expect arrangement.pieces[3] == Piece { slice: 3, turn: 5, is_flipped: true }
}

test "the end that goes on an empty plate brings what's rightly joined to it in its pile" {
  slices: List<u8> = [0, 1, 2, 3, 4]
  var arrangement = Arrangement.loose(slices.map(slice => Piece { slice })) else panic("it's valid")
  for place, spot in [2, 0, 1, 3, 4] { arrangement.put(spot, place) }
  arrangement.set_aside(0)
  arrangement.flip(0)
  expect give_hint(edit arrangement) == Hint.start(0)
  expect arrangement.stack() == [Piece { slice: 0 }, Piece { slice: 1 }]
  expect arrangement.piles == [[4, 3]]
}

// A slow, plain picnic, which is written from the rules in README.md. Its slices are kept where
// they lie, from the bottom up, and a loose one is a pile of one.
data Model { stack: List<Piece>, grass: List<List<Piece>> }

fn model_of(arrangement: Arrangement) -> Model {
  var grass = arrangement.piles.map(pile => arrangement.pieces_at(pile))
  for spot, piece in arrangement.pieces {
    if not (arrangement.stacked + arrangement.piles.flatten()).has(spot) { grass.push([piece]) }
  }

  Model { stack: arrangement.stack(), grass }.tidied()
}

fn Model.tidied(self) -> Model {
  Model { ..self, grass: @grass.filter(pile => pile.size > 0).sorted_by(pile => pile[0].slice) }
}

fn on_its_head(pieces: [Piece]) -> List<Piece> { pieces.reversed().map(piece => piece.flipped()) }

fn Model.place_of(self, slice: Int) -> Int? { @stack.find_where(piece => piece.slice == slice) }

fn Model.take_pile(edit self, slice: Int) -> List<Piece> {
  at = @grass.find_where(pile => pile.any(piece => piece.slice == slice)) else panic("it's lost")
  @grass.remove(at)
}

fn Model.put(edit self, slice: Int, place: Int) {
  @take_off(slice)
  pile = @take_pile(slice)
  at = min(place, @stack.size)
  @stack = @stack[..at] + pile + @stack[at..]
}

fn Model.take_off(edit self, slice: Int) {
  if @place_of(slice) is some(place) { @grass.push([@stack.remove(place)]) }
}

fn Model.turn(edit self, slice: Int, steps: Int) {
  if @place_of(slice) is some(place) {
    for at in place..@stack.size { @stack[at] = @stack[at].turned(steps) }
  } else {
    pile = @take_pile(slice)
    @grass.push(pile.map(piece => piece.turned(steps)))
  }
}

fn Model.flip(edit self, slice: Int) {
  if @place_of(slice) is some(place) {
    @stack[place] = @stack[place].flipped()
  } else {
    pile = @take_pile(slice)
    @grass.push(on_its_head(pile))
  }
}

fn Model.hint(edit self, count: Int) {
  var joined = min(1, @stack.size)
  while joined < @stack.size and fits(@stack[joined - 1], @stack[joined]) { joined += 1 }
  if joined == count { return }
  var built = @stack[..joined].list()
  if built.last() is some(top) and top.top().cut % count == 0 { built = on_its_head(built) }
  next = if built.last() is some(top) { one_up(top) } else { Piece { slice: 0 } }

  is_stacked = @place_of(next.slice) is not none
  source = if is_stacked { @stack[joined..].list() } else { @take_pile(next.slice) }
  var start = source.find_where(piece => piece.slice == next.slice) else panic("it's lost")
  var end = start + 1
  while start > 0 and fits(source[start - 1], source[start]) { start -= 1 }
  while end < source.size and fits(source[end - 1], source[end]) { end += 1 }

  built.push(next)
  for _ in start + 1..end { built.push(one_up(built[built.size - 1])) }
  if is_stacked {
    @stack = built + source[..start] + source[end..]
  } else {
    @stack = built + @stack[joined..]
    @grass += [source[..start].list(), source[end..].list()]
  }
}

fn one_up(piece: Piece) -> Piece {
  Piece { ..piece, slice: piece.slice + (if piece.is_flipped { -1 } else { 1 }) }
}

test "every move and every hint does what it does in the plain picnic" (
  label: Label,
  first_slice: u8,
  blocks: List<Block>,
  moves: List<Move>,
) {
  count = label.level.slice_count
  var arrangement = stacked_in_blocks(label, first_slice, blocks)
  var model = model_of(arrangement)
  slices = arrangement.pieces.map(piece => Int(piece.slice))
  for move in moves + List.filled(count, Move.hint) {
    make_move(edit arrangement, move)
    match move {
      :put(spot, place) => model.put(slices[Int(spot) % count], Int(place) % count)
      :take_off(spot) => model.take_off(slices[Int(spot) % count])
      :turn(spot, steps) => model.turn(slices[Int(spot) % count], steps)
      :flip(spot) => model.flip(slices[Int(spot) % count])
      :turn_over => model.stack = on_its_head(model.stack)
      :set_aside(place) => {
        lifted = model.stack.split_off(Int(place) % (model.stack.size + 1))
        model.grass.push(lifted)
      }
      :hint => model.hint(count)
    }

    expect model_of(arrangement) == model.tidied()
  }

  expect arrangement.is_solved()
}
