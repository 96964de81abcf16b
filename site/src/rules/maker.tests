import codec
import sha256 { Sha256 }
import ./level { Level, max_batch }

fn center(bubble: Bubble) -> (F64, F64, F64) {
  angle = F64(bubble.angle).to_radians()
  (F64(bubble.distance) * angle.cos(), F64(bubble.distance) * angle.sin(), F64(bubble.height))
}

fn expect_bubbles_apart_and_inside(cheese: Cheese) {
  for at, bubble in cheese.bubbles {
    expect bubble.distance + bubble.radius < cheese_radius
    (x, y, z) = center(bubble)
    for other in cheese.bubbles[..at] {
      (other_x, other_y, other_z) = center(other)
      expect (x - other_x).hypot(y - other_y).hypot(z - other_z) > F64(bubble.radius + other.radius)
    }
  }
}

fn expect_bubbles_easy_to_follow(cheese: Cheese) {
  for bubble in cheese.bubbles {
    var seen = 0
    for cut in 0..=cheese.slice_count {
      hole = bubble.hole_in(Face { cut }) else continue
      expect hole.radius_squared >= 45 * 45
      seen += 1
    }

    expect seen >= 2
  }
}

// A slice that's the right way up can be recognized by the holes that carry on through it.
fn expect_holes_through_every_inner_slice(cheese: Cheese) {
  for cut in 2..cheese.slice_count {
    through = cheese.bubbles.count(
      bubble => bubble.hole_in(Face { cut }) is not none
        and bubble.hole_in(Face { cut: cut - 1 }) is not none
    )
    expect through >= 3
  }
}

test "the maker makes every cheese that the page can ask for" {
  set_time_limit(5m)
  for level in Level.all {
    for batch in 1..=max_batch {
      cheese = make(Label { level, batch })
      expect_bubbles_apart_and_inside(cheese)
      expect_bubbles_easy_to_follow(cheese)
      expect_holes_through_every_inner_slice(cheese)
    }
  }
}

// Saved games and shared links hold only a code such as "mild-7", so the cheese that it names, and
// the way that its slices land, must never change. If this test fails, put the maker back and leave
// these digests alone. New cheeses need new labels.
const published: List<(Text, Text)> = [
  ("mild", "e7f8fb6e07f3242a21b84f7f2abb06336525b83fd375e2ad146c23ffdb441fab"),
  ("nutty", "23c49b88b059120f4226407ae15f5f8ef2097eae2306a164b8b7cd8c23f6fc3f"),
  ("mature", "8117440ba1a80d73dc8cc7776ed7820005d31d734128940c47d7ef4fefa35c8a"),
  ("vintage", "f92d735a2fb0b8a1d0b6e0332f8e7966547654e1eb5646ddaedc47a2a693ec1a"),
]

fn described(code: Str) -> Text {
  label = Label.from_code(code) else panic("the link to {code} no longer works")
  bubbles = make(label).bubbles
    .map(bubble => "{bubble.angle} {bubble.distance} {bubble.height} {bubble.radius}")
  pieces = scatter(label).pieces.map(piece => "{piece.slice} {piece.turn} {piece.is_flipped}")
  "{code}: {bubbles.join(", ")}; {pieces.join(", ")}\n"
}

test "every label still gives the cheese that it was published with" {
  set_time_limit(5m)
  for (name, digest) in published {
    var hash = Sha256()
    for batch in 1..=999 { hash.add(described("{name}-{batch}")) }
    expect codec.hex(hash.digest()) == digest
  }
}

test "one cheese in full, to show what has changed when a digest does" {
  expect described("mild-7")
    == "mild-7: 300 463 205 144, 152 178 179 139, 56 554 312 244, "
      + "137 541 211 175, 178 575 212 137, 227 459 285 193, 358 458 314 184, 270 719 305 193, "
      + "102 572 377 150, 243 793 419 136; 4 3 false, 2 11 false, 1 3 true, 3 16 true, 0 12 false\n"
}

test "a label always gives the same cheese, and the next gives another" {
  label = Label { level: :nutty, batch: 41 }
  expect make(label).bubbles == make(label).bubbles
  expect make(label).bubbles != make(Label { ..label, batch: 42 }).bubbles
}

test "every slice of the cheese lands on the grass" (label: Label) {
  scattered = scatter(label)
  expect scattered.stacked.is_empty()
  expect scattered.pieces.map(piece => Int(piece.slice)).sorted()
    == List.filled_by(label.level.slice_count, at => at)
}
