import test_tabs { BrowserTab, TestColor, css, wait }
import ./helpers {
  advice, board, board_units, color_in, expect_holes, expected_holes, game_with_stack, heading,
  laptop, letter_of, mature, mild, open_cheese, pick_and_align, stack_slices, store_only,
}
import ./names
import ./rules/piece { SliceId }

with test_tabs

fn board_color(tab: BrowserTab, x: F64, y: F64) -> TestColor {
  color_in(tab, board, board_units, x, y)
}

fn is_blue(color: TestColor) -> Bool { color.b > color.r + 30 and color.b > color.g }
fn is_green(color: TestColor) -> Bool { color.g > color.r + 30 and color.g > color.b + 30 }
fn is_amber(color: TestColor) -> Bool { color.r > color.b + 60 and color.g < 200 }
fn is_dark(color: TestColor) -> Bool { color.r < 110 and color.g < 110 and color.b < 110 }

test "the buttons wait for a slice to be picked up" {
  tab = open_cheese(mild)
  expect heading(tab) == "Pick up a slice"
    and tab.is_disabled("Flip")
    and tab.is_disabled("Stack it")
  tab.click("Slice C")
  expect heading(tab) == "Slice C on the board" and tab.is_enabled("Flip")
  tab.click("Slice D")
  expect heading(tab) == "Slice D on the board"
  tab.click("Put back")
  expect heading(tab) == "Pick up a slice" and tab.count(css(".grass button")) == 5
}

test "the legend shows only while a slice is held over another" {
  tab = open_cheese(mild, on: laptop)
  expect not tab.is_visible(css(".legend"))
  for button in ["Slice E", "Stack it", "Slice C", "Put back"] {
    tab.click(button)
    expect tab.is_visible(css(".legend")) == (button == "Slice C")
  }
}

test "every hole lights up when the right slice lies the right way" {
  tab = open_cheese(mild)
  stack_slices(tab, mild, [0])
  pick_and_align(tab, mild, 1)
  wait(1s)
  holes = expected_holes(mild, 1)
  expect heading(tab) == "Slice {letter_of(mild, 1)} over slice {letter_of(mild, 0)}"
  expect advice(tab) == "All {holes.size} holes meet. It fits!"
  for hole in holes { expect is_green(board_color(tab, hole.x, hole.y)) }

  tab.click("Turn right")
  expect advice(tab) == "0 of {holes.size} holes meet. Drag to turn it, flip it, or try another."
}

test "the view through a slice shows the holes below in blue, and its underside's as dark rings" {
  tab = open_cheese(mature)
  stack_slices(tab, mature, [2])
  pick_and_align(tab, mature, 5, is_flipped: true)
  tab.click("Turn right")
  wait(1s)
  rings = expected_holes(mature, 6, turn: 1, is_mirrored: true)
  for ring in rings {
    expect is_dark(board_color(tab, ring.x, ring.y - ring.radius))
  }

  for hole in expected_holes(mature, 3) {
    is_under_a_ring =
      rings.any(ring => ((ring.x - hole.x).hypot(ring.y - hole.y) - ring.radius).abs() < 20.0)
    expect is_under_a_ring or is_blue(board_color(tab, hole.x, hole.y))
  }
}

test "a pile in hand has its bottom slice's underside and its top slice's top, even once flipped" {
  set_time_limit(2m)
  tab = open_cheese(mature)
  stack_slices(tab, mature, [1, 6, 4])
  tab.click("Set aside")
  stack_slices(tab, mature, [7])
  for button in ["Pile I-G-A", "Turn right"] { tab.click(button) }
  for (underside, top, turn, is_mirrored) in [(1, 5, 1, false), (5, 1, -1, true)] {
    wait(1s)
    rings = expected_holes(mature, underside, turn: turn, is_mirrored: is_mirrored)
    for ring in rings {
      expect is_dark(board_color(tab, ring.x, ring.y - ring.radius))
    }

    tops = expected_holes(mature, top, turn: turn, is_mirrored: is_mirrored)
    for hole in tops {
      // A dark ring may cross one side of it.
      expect [-hole.radius, hole.radius].any(
        out => is_amber(board_color(tab, hole.x + out, hole.y))
      )
    }

    // With nothing below it, the pile is solid, and its holes are brown.
    tab.click("Set aside")
    wait(1s)
    expect_holes(tab, board, board_units, tops)
    for button in ["Undo", "Flip"] { tab.click(button) }
  }
}

test "the holes light up for a pile's bottom slice, whatever lies on that" {
  tab = open_cheese(mild)
  stack_slices(tab, mild, [1, 3])
  tab.click("Set aside")
  stack_slices(tab, mild, [0])
  tab.click("Pile C-D")
  wait(1s)
  holes = expected_holes(mild, 1)
  expect advice(tab) == "All {holes.size} holes meet. It fits!"
  for hole in holes { expect is_green(board_color(tab, hole.x, hole.y)) }
}

test "an older cheese doesn't say when a slice fits" {
  tab = open_cheese(mature)
  stack_slices(tab, mature, [0])
  pick_and_align(tab, mature, 1)
  wait(1s)
  expect advice(tab)
    == "Each dark ring should fit a blue hole. Drag to turn it, flip it, or try another."
  for hole in expected_holes(mature, 1) { expect is_blue(board_color(tab, hole.x, hole.y)) }
}

test "the page says so when wax is in the way" {
  tab = open_cheese(mild)
  stack_slices(tab, mild, [3])
  pick_and_align(tab, mild, 4, is_flipped: true)
  expect advice(tab) == "Its underside is wax. Flip it over."
  tab.click("Flip")
  tab.click("Stack it")
  expect advice(tab) == "Nothing fits on wax. Flip that slice, or turn the stack over."
}

test "wherever wax is in the way, the page advises turning the stack over only if that helps" {
  set_time_limit(2m)
  tab = open_cheese(mild)

  // Slice 4 has its wax up, and slice 0 is held over it, from the grass or from the stack.
  stacks: List<List<SliceId>> = [[4], [3, 4], [4, 0], [3, 4, 0], [4, 0, 1], [2, 3, 4, 0, 1]]
  for slices in stacks {
    game = game_with_stack(mild, slices).judged()
    spot = game.arrangement.pieces.find_where(piece => piece.slice == 0) else panic("it's lost")
    store_only(tab, game)
    tab.reload()
    tab.click("Slice {names.letter(spot)}")
    expect advice(tab).starts_with("Nothing fits on wax.")
    was_advised = advice(tab).contains("turn the stack over")
    tab.click("Turn the stack over")

    // It has helped if the wax is now on the plate.
    tab.click("Slice {names.letter(slices.find(4) else panic("it's lost"))}")
    expect was_advised == advice(tab).starts_with("This one goes at the bottom.")
  }
}

// A point of the board, at a bearing in degrees clockwise from three o'clock.
fn point_on_board(tab: BrowserTab, degrees: F64) -> (F64, F64) {
  half = tab.bounding_box(board).width / 2.0
  (half + 0.7 * half * degrees.to_radians().cos(), half + 0.7 * half * degrees.to_radians().sin())
}

fn drag_round(tab: BrowserTab, from: F64, to: F64) {
  (start, end) = (point_on_board(tab, from), point_on_board(tab, to))
  tab.point_at(board, start.0, start.1)
  tab.pointer_down()
  tab.point_at(board, end.0, end.1)
  tab.pointer_up()
}

fn open_with_a_fit() -> BrowserTab {
  tab = open_cheese(mild)
  stack_slices(tab, mild, [0])
  pick_and_align(tab, mild, 1)
  tab
}

fn says_it_fits(tab: BrowserTab) -> Bool { advice(tab).ends_with("It fits!") }

test "dragging turns the slice with the pointer, to the nearest notch, until it's let go" {
  tab = open_with_a_fit()
  for _ in 0..3 { tab.click("Turn left") }
  expect not says_it_fits(tab)
  drag_round(tab, 160.0, 209.0)
  expect says_it_fits(tab)
  (x, y) = point_on_board(tab, 20.0)
  tab.point_at(board, x, y)
  expect says_it_fits(tab)
}

test "a second finger is ignored, and an interrupted touch leaves the board usable" {
  tab = open_with_a_fit()
  (first, second, far) =
    (point_on_board(tab, 0.0), point_on_board(tab, 90.0), point_on_board(tab, 150.0))
  tab.finger_down(board, first.0, first.1)
  tab.finger_down(board, second.0, second.1, finger: 2)
  tab.finger_move(board, far.0, far.1, finger: 2)
  expect says_it_fits(tab)
  tab.cancel_touch()
  drag_round(tab, 0.0, 30.0)
  expect not says_it_fits(tab)
}

test "a double click flips the slice" {
  tab = open_with_a_fit()
  tab.click("Flip")
  tab.double_click(board)
  expect says_it_fits(tab)
}

// A browser counts two quick presses in one place as a double click, however far the second goes.
test "a drag that closely follows a click only turns the slice" {
  tab = open_with_a_fit()
  for _ in 0..3 { tab.click("Turn left") }
  drag_round(tab, 0.0, 0.0)
  drag_round(tab, 0.0, 45.0)
  tab.fire_event(board, "dblclick")
  expect says_it_fits(tab)
}

test "a second press either turns the slice or flips it, and never both" {
  set_time_limit(2m)
  tab = open_with_a_fit()
  for degrees in [-30.0, 0.0, -10.0, -4.0, 10.0, 4.0, 30.0] {
    drag_round(tab, 0.0, 0.0)
    drag_round(tab, 0.0, degrees)
    tab.fire_event(board, "dblclick")
    expect not says_it_fits(tab)

    // Doing just one thing backward brings back the fit.
    if degrees.abs() < 7.5 { tab.click("Flip") } else { drag_round(tab, degrees, 0.0) }
    expect says_it_fits(tab)
  }
}

test "with nothing in hand, a press on the board takes hold of the top slice" {
  tab = open_with_a_fit()
  tab.click("Stack it")
  tab.click(board)
  expect heading(tab) == "Slice {letter_of(mild, 1)} over slice {letter_of(mild, 0)}"
  tab.click("Take off")
  expect heading(tab) == "Slice {letter_of(mild, 0)} is on top"
}

test "a double click on the bare board does nothing, and nor does the right button on a slice" {
  tab = open_cheese(mild, on: laptop)
  tab.double_click(board)
  expect heading(tab) == "Pick up a slice" and tab.stored_keys(:local) == []
  stack_slices(tab, mild, [0, 1])
  tab.right_click(board)
  expect heading(tab) == "Slice C is on top"
}

test "with nothing in hand, a mouse picks up the top slice and turns it in one drag" {
  tab = open_with_a_fit()
  for button in ["Turn left", "Stack it"] { tab.click(button) }
  drag_round(tab, 0.0, 15.0)
  expect says_it_fits(tab)
}

// Six bubbles cross both cuts, but the holes of two of them are of very different sizes.
test "a slice from two places on has holes in the right places, but their sizes give it away" {
  tab = open_cheese(mild)
  stack_slices(tab, mild, [1])
  pick_and_align(tab, mild, 3)
  wait(1s)
  expect advice(tab).starts_with("4 of 9 holes meet.")
  expect expected_holes(mild, 2).count(hole => is_green(board_color(tab, hole.x, hole.y))) == 4
}
