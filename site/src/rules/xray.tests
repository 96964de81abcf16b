import ./bubble { Hole }
import ./level { Label }
import ./maker
import ./piece { Turn }

fn rebuilt(label: Label, turn: Turn) -> List<Piece> {
  var stack = List<Piece>()
  for slice in 0..label.level.slice_count { stack.push(Piece { slice, turn }) }
  stack
}

// The holes in a face at this height, from the parts on the side of it where `inside` is.
fn section(parts: [Part], height: Int, inside: Int) -> List<Hole> {
  parts.filter_map(part => {
    squared = part.radius.pow(2) - (height - part.middle).pow(2)
    if squared <= 0 or not (part.bottom <= inside <= part.top) { return none }
    Hole { angle: part.angle, distance: part.distance, radius_squared: squared }
  })
}

test "a whole cheese shows each bubble once and unbroken, either way up" (
  label: Label,
  turn: Turn,
) {
  cheese = maker.make(label)
  upright = rebuilt(label, turn)
  for stack in [upright, upright.reversed().map(piece => piece.flipped())] {
    parts = parts_of(cheese, stack)
    expect parts.map(part => part.radius) == cheese.bubbles.map(bubble => bubble.radius)
    expect not parts.any(part => part.is_sheared())
  }
}

test "one wrong join shears just the bubbles that cross it, each into two" {
  label = Label { level: :nutty, batch: 5 }
  cheese = maker.make(label)
  stack = rebuilt(label, 0).map(piece => if piece.slice >= 3 { piece.turned(1) } else { piece })
  sheared = parts_of(cheese, stack).filter(part => part.is_sheared())
  crossing = cheese.bubbles.count(bubble => (bubble.height - 360).abs() < bubble.radius)
  expect sheared.count(part => part.top == 360) == crossing
  expect sheared.count(part => part.bottom == 360) == crossing
  expect sheared.size == 2 * crossing
}

test "in any stack, the bubbles inside agree with the holes in every face" (
  label: Label,
  kept: u8,
) {
  cheese = maker.make(label)

  // Some of the stack is left in order, so that there are blocks of several slices too.
  in_order = Int(kept) % label.level.slice_count
  stack = maker.scatter(label).pieces.filter(piece => piece.slice >= in_order)
    + rebuilt(label, 3)[..in_order].reversed().map(piece => piece.flipped())
  parts = parts_of(cheese, stack)
  for place, piece in stack {
    (floor, ceiling) = (place * 120, place * 120 + 120)
    expect section(parts, floor, floor + 1) == cheese.holes(piece.underside())
    expect section(parts, ceiling, ceiling - 1) == cheese.holes(piece.top())
  }
}
