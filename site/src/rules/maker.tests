import ./level { Level, max_batch }

fn center(bubble: Bubble) -> (F64, F64, F64) {
  angle = F64(bubble.angle).to_radians()
  (F64(bubble.distance) * angle.cos(), F64(bubble.distance) * angle.sin(), F64(bubble.height))
}

fn expect_bubbles_apart_and_inside(cheese: Cheese) {
  for at, bubble in cheese.bubbles {
    expect bubble.distance + bubble.radius < cheese_radius
    (x, y, z) = center(bubble)
    for other in cheese.bubbles[..at] {
      (other_x, other_y, other_z) = center(other)
      expect (x - other_x).hypot(y - other_y).hypot(z - other_z) > F64(bubble.radius + other.radius)
    }
  }
}

fn expect_bubbles_easy_to_follow(cheese: Cheese) {
  for bubble in cheese.bubbles {
    var seen = 0
    for cut in 0..=cheese.slice_count {
      hole = bubble.hole_in(Face { cut }) else continue
      expect hole.radius_squared >= 45 * 45
      seen += 1
    }

    expect seen >= 2
  }
}

// A slice that's the right way up can be recognized by the holes that carry on through it.
fn expect_holes_through_every_inner_slice(cheese: Cheese) {
  for cut in 2..cheese.slice_count {
    through = cheese.bubbles.count(
      bubble => bubble.hole_in(Face { cut }) is not none
        and bubble.hole_in(Face { cut: cut - 1 }) is not none
    )
    expect through >= 3
  }
}

test "the maker makes every cheese that the page can ask for" {
  set_time_limit(5m)
  for level in Level.all {
    for batch in 1..=max_batch {
      cheese = make(Label { level, batch })
      expect_bubbles_apart_and_inside(cheese)
      expect_bubbles_easy_to_follow(cheese)
      expect_holes_through_every_inner_slice(cheese)
    }
  }
}

test "a label always gives the same cheese, and the next gives another" {
  label = Label { level: :nutty, batch: 41 }
  expect make(label).bubbles == make(label).bubbles
  expect make(label).bubbles != make(Label { ..label, batch: 42 }).bubbles
}

test "every slice of the cheese lands on the grass" (label: Label) {
  scattered = scatter(label)
  expect scattered.stacked.is_empty()
  expect scattered.pieces.map(piece => Int(piece.slice)).sorted()
    == List.filled_by(label.level.slice_count, at => at)
}
