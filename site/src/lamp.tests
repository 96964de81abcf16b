import test_tabs { BrowserTab, TestColor, css, wait }
import ./helpers {
  Device, advice, board, color_in, game_with_stack, heading, letter_of, mild, open_cheese,
  open_game, pick_and_align, prize, stack_slices,
}
import ./rules/bubble { Bubble }
import ./rules/maker

with test_tabs

// How many points of a grid over the picture are red.
fn red_points(tab: BrowserTab) -> Int {
  size = tab.bounding_box(board).width
  var count = 0
  for across in 2..=10 {
    for down in 4..=8 {
      color = tab.color_at(board, size * F64(across) / 12.0, size * F64(down) / 12.0)
      if color.r > 150 and color.r > 2 * color.g { count += 1 }
    }
  }

  count
}

// Slice 2 is stacked two notches out, and the slices above it are lined up with it.
fn open_with_one_wrong_join() -> BrowserTab {
  tab = open_cheese(mild)
  stack_slices(tab, mild, [0, 1])
  for slice in 2..=4 {
    pick_and_align(tab, mild, slice)
    tab.click("Turn right")
    tab.click("Turn right")
    tab.click("Stack it")
  }

  tab
}

test "a cheese that's put back clears from red wax to golden bubbles" {
  set_time_limit(2m)
  tab = open_cheese(mild)
  stack_slices(tab, mild, [0, 1, 2, 3, 4])
  expect heading(tab) == "The cheese is whole again!"
  expect advice(tab).starts_with("All {maker.make(mild).bubbles.size} bubbles are round.")
  expect red_points(tab) > 20
  wait(3s)
  expect red_points(tab) == 0 and tab.count(css(".fault")) == 0
}

test "the cheese upside down is whole too" {
  set_time_limit(2m)
  tab = open_cheese(mild)
  stack_slices(tab, mild, [4, 3, 2, 1, 0], is_flipped: true)
  expect heading(tab) == "The cheese is whole again!"
}

test "the slices in order but each facing the wrong way aren't" {
  set_time_limit(2m)
  tab = open_cheese(mild)
  stack_slices(tab, mild, [0, 1, 2, 3, 4], is_flipped: true)
  expect heading(tab) == "4 joins are wrong" and tab.count(css(".fault")) == 4
}

test "a wrong join shows as red bubbles, and is marked in the stack" {
  set_time_limit(2m)
  tab = open_with_one_wrong_join()
  wait(3s)
  expect heading(tab) == "1 join is wrong" and red_points(tab) > 3
  expect tab.name_of(css(".fault")) == "Slice {letter_of(mild, 2)} doesn't fit the one below"
}

test "mending starts at the wrong join, and the slices above it turn too" {
  set_time_limit(2m)
  tab = open_with_one_wrong_join()
  tab.click("Mend it")
  expect heading(tab) == "Slice {letter_of(mild, 2)} over slice {letter_of(mild, 1)}"
  tab.click("Turn left")
  expect tab.count(css(".fault")) == 1
  tab.click("Turn left")
  expect tab.count(css(".fault")) == 0
  tab.click("Done")
  expect heading(tab) == "The cheese is whole again!" and prize(tab).starts_with("Silver")
}

test "a join of wax on wax is explained, though the red bubbles are elsewhere" {
  tab = open_game(game_with_stack(mild, [4, 0, 1, 2, 3]).judged())
  expect heading(tab) == "1 join is wrong"
  expect advice(tab) == "Red bubbles are sheared, at a wrong join or at an end with no wax."
  tab.click("Mend it")
  expect advice(tab) == "Nothing fits on wax. Slice A belongs on top, or wax down at the bottom."
}

// The last slice was stacked a notch out, and is back in hand. One turn right will mend it.
fn open_one_turn_from_mended() -> BrowserTab {
  tab = open_cheese(mild)
  stack_slices(tab, mild, [0, 1, 2, 3])
  pick_and_align(tab, mild, 4)
  for button in ["Turn left", "Stack it", "Mend it"] { tab.click(button) }
  tab
}

fn expect_silver_now_and_on_the_first_screen(tab: BrowserTab) {
  expect heading(tab) == "The cheese is whole again!"
  expect prize(tab) == "Silver in 0:00"
  tab.click("Put the Cheese Back")
  expect tab.texts(css(".note")) == ["Silver in 0:00"]
}

test "a mended cheese wins its rosette when a reload lets go of the slice" {
  set_time_limit(2m)
  tab = open_one_turn_from_mended()
  tab.click("Turn right")
  expect tab.count(css(".prize")) == 0
  tab.reload()
  expect_silver_now_and_on_the_first_screen(tab)
}

test "a mended cheese wins its rosette when it's carried on from the first screen" {
  tab = open_one_turn_from_mended()
  for button in ["Turn right", "Put the Cheese Back", "Play Mild"] { tab.click(button) }
  expect_silver_now_and_on_the_first_screen(tab)
}

test "a mended cheese wins in both tabs when it's let go, and the mender keeps Undo" {
  set_time_limit(2m)
  (mender, watcher) = (open_one_turn_from_mended(), open_cheese(mild))
  mender.click("Turn right")
  wait(1s)
  expect heading(mender) == "Slice {letter_of(mild, 4)} over slice {letter_of(mild, 3)}"
  expect heading(watcher) == heading(mender)
  mender.click("Done")
  wait(1s)
  expect prize(watcher) == "Silver in 0:01"
  watcher.click("Put the Cheese Back")
  mender.click("Undo")
  expect heading(mender) == "Slice {letter_of(mild, 4)} over slice {letter_of(mild, 3)}"
  expect mender.count(css(".fault")) == 1
  wait(1s)
  expect watcher.texts(css(".note")) == ["Silver in 0:01"]
}

test "a mended cheese wins when it's opened in a second tab, and the mender keeps Undo" {
  set_time_limit(2m)
  mender = open_one_turn_from_mended()
  mender.click("Turn right")
  expect_silver_now_and_on_the_first_screen(open_cheese(mild))
  wait(1s)
  expect prize(mender) == "Silver in 0:00" and mender.is_enabled("Undo")
}

test "a second tab doesn't finish the game when a held slice only passes the right notch" {
  set_time_limit(2m)
  (mender, _) = (open_one_turn_from_mended(), open_cheese(mild))
  for _ in 0..2 {
    mender.click("Turn right")
    wait(1s)
  }

  mender.click("Put the Cheese Back")
  expect mender.texts(css(".note")) == ["Carry on: 5 stacked"]
}

test "a tab that has gone to the first screen has no lamp, and judges nothing" {
  set_time_limit(2m)
  (mender, watcher) = (open_one_turn_from_mended(), open_cheese(mild))
  watcher.click("Put the Cheese Back")
  mender.click("Turn right")
  wait(1s)
  expect watcher.texts(css(".note")) == ["Carry on: 5 stacked"]
}

test "a wrong join stays marked for mending, even in a cheese that has won" {
  set_time_limit(2m)
  tab = open_cheese(mild)
  stack_slices(tab, mild, [0, 1, 2, 3, 4])
  for button in ["Slice {letter_of(mild, 4)}", "Turn left", "Done", "Mend it"] { tab.click(button) }
  expect tab.count(css(".fault")) == 1
  for button in ["Turn right", "Done"] { tab.click(button) }
  expect prize(tab) == "Gold in 0:00"
}

// With less motion the cheese doesn't spin, and is seen from 20 degrees above.
fn color_of(tab: BrowserTab, bubble: Bubble) -> TestColor {
  tilt = 20.0.to_radians()
  angle = F64(bubble.angle).to_radians()
  x = F64(bubble.distance) * angle.cos()
  y = F64(bubble.distance) * angle.sin() * tilt.sin() + (300.0 - F64(bubble.height)) * tilt.cos()
  color_in(tab, board, 2.16 * 1045.0.hypot(300.0), x, y)
}

// The glass alone has an opacity of about 150, and a bubble is nearly solid.
fn bubbles_in_place(tab: BrowserTab) -> Int {
  maker.make(mild).bubbles.count(bubble => color_of(tab, bubble).a > 225)
}

test "the lamp shows each bubble where it really is, until the cheese is dragged round" {
  tab = open_cheese(mild, on: Device { is_still: true })
  stack_slices(tab, mild, [0, 1, 2, 3, 4])
  count = maker.make(mild).bubbles.size
  expect bubbles_in_place(tab) == count
  tab.point_at(board, 100.0, 250.0)
  tab.pointer_down()
  tab.point_at(board, 400.0, 350.0)
  tab.pointer_up()
  wait(1s)
  expect bubbles_in_place(tab) < count
}

fn open_whole_and_still() -> BrowserTab {
  tab = open_cheese(mild, on: Device { is_still: true })
  for _ in 0..5 { tab.press("h") }
  wait(1s)
  tab
}

test "the keyboard can look around the cheese" {
  tab = open_whole_and_still()
  before = bubbles_in_place(tab)
  for _ in 0..4 { tab.press("right") }
  wait(1s)
  expect bubbles_in_place(tab) < before
}

fn bubble_colors(tab: BrowserTab) -> List<TestColor> {
  wait(1s)
  maker.make(mild).bubbles.map(bubble => color_of(tab, bubble))
}

test "whichever way a drag moves the cheese, a key moves it back" {
  set_time_limit(2m)
  tab = open_whole_and_still()
  at_first = bubble_colors(tab)

  // A drag of 75 pixels is 30 degrees, or two presses.
  for (across, down, key) in [(75.0, 0.0, "left"), (-75.0, 0.0, "right"), (0.0, 75.0, "shift+up")] {
    tab.point_at(board, 250.0, 250.0)
    tab.pointer_down()
    tab.point_at(board, 250.0 + across, 250.0 + down)
    tab.pointer_up()
    dragged = bubble_colors(tab)
    for _ in 0..2 { tab.press(key) }
    expect dragged != at_first and bubble_colors(tab) == at_first
  }

  // The eye starts too low to go 30 degrees lower, so this key is checked against its opposite.
  for _ in 0..2 { tab.press("shift+down") }
  expect bubble_colors(tab) != at_first
  for _ in 0..2 { tab.press("shift+up") }
  expect bubble_colors(tab) == at_first and heading(tab) == "The cheese is whole again!"
}

test "the bubbles that cross a wrong join are red, and the rest are golden" {
  set_time_limit(2m)
  tab = open_one_turn_from_mended()
  tab.set_reduced_motion(true)
  tab.click("Done")
  wait(1s)

  // The wrong join is at a height of 480. The first two bubbles are hidden behind others.
  in_sight = maker.make(mild).bubbles[2..]
  expect in_sight.count(bubble => bubble.height + bubble.radius > 480) == 5
  for bubble in in_sight {
    color = color_of(tab, bubble)
    expect color.r > 150
      and if bubble.height + bubble.radius > 480 { color.g < 180 } else { color.g > 210 }
  }
}
