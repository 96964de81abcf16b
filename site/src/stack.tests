import random
import test_tabs { BrowserTab, css, wait }
import ./helpers {
  Device, advice, game_rightly_stacked, heading, laptop, letter_of, mild, open_cheese, open_game,
  pick_and_align, stack_letters, stack_slices, touch_screen, vintage,
}

with test_tabs

fn open_with_stack(letters: [Str]) -> BrowserTab {
  tab = open_cheese(mild)
  for name in letters {
    tab.click("Slice {name}")
    tab.click("Stack it")
  }

  tab
}

test "the stack is listed from the top down, and counted" {
  tab = open_with_stack([])
  expect tab.is_visible("0 of 5") and tab.is_disabled("Turn the stack over")
  for name in ["C", "A", "D"] {
    tab.click("Slice {name}")
    tab.click("Stack it")
  }

  expect tab.texts(css(".slabs .letter")) == ["D", "A", "C"] and tab.is_visible("3 of 5")

  // These joins are wrong, but only the lamp may say so.
  expect tab.count(css(".fault")) == 0
}

test "a slice in the middle can be looked through, left where it is, or taken off" {
  tab = open_with_stack(["C", "A", "D"])
  tab.click("Slice A")
  expect heading(tab) == "Slice A over slice C"
  tab.click("Done")
  expect stack_letters(tab) == "CAD"
  tab.click("Slice A")
  tab.click("Take off")
  expect stack_letters(tab) == "CD" and tab.texts(css(".grass .letter")) == ["A", "B", "E"]
}

test "a slice can be dragged to another place in the stack" {
  tab = open_with_stack(["C", "A", "D", "B"])
  tab.drag("Move slice B", "Move slice A")
  wait(1s)
  expect stack_letters(tab) == "CBAD"
  tab.click("Slice B")
  expect heading(tab) == "Slice B over slice C"
}

test "a stack that began in the middle can be turned over and built on at its other end" {
  tab = open_cheese(mild)
  stack_slices(tab, mild, [3, 4])
  tab.click("Turn the stack over")
  pick_and_align(tab, mild, 2, is_flipped: true)
  expect heading(tab) == "Slice {letter_of(mild, 2)} over slice {letter_of(mild, 3)}"
  expect advice(tab).ends_with("It fits!")
}

const whole_stack = css(".slabs")

fn picture_of(letter: Str) -> Text { css(".slab[aria-label='Slice {letter}'] canvas") }

// The middle of the front of a slice's rim, measured from the corner of the whole stack.
fn rim_of(tab: BrowserTab, letter: Str) -> (F64, F64) {
  (whole, picture) = (tab.bounding_box(whole_stack), tab.bounding_box(picture_of(letter)))
  (picture.x - whole.x + picture.width / 2.0, picture.y - whole.y + 0.866 * picture.height)
}

fn press_at(tab: BrowserTab, point: (F64, F64), is_touch: Bool = false) {
  if is_touch {
    tab.finger_down(whole_stack, point.0, point.1)
    tab.finger_up()
  } else {
    tab.point_at(whole_stack, point.0, point.1)
    tab.pointer_down()
    tab.pointer_up()
  }
}

test "a tap on a stacked slice's rim picks up that slice" {
  set_time_limit(2m)
  tab = open_game(game_rightly_stacked(mild, 3), on: touch_screen(390, 844))
  for (letter, place) in [("E", "on the board"), ("C", "over slice E"), ("B", "over slice C")] {
    press_at(tab, rim_of(tab, letter), is_touch: true)
    expect heading(tab) == "Slice {letter} {place}"
  }

  tab.tap("Take off")
  expect stack_letters(tab) == "EC"
}

test "a click on a stacked slice's rim picks up that slice, and a drag from there moves it" {
  set_time_limit(2m)
  tab = open_game(game_rightly_stacked(vintage, 3), on: laptop)
  press_at(tab, rim_of(tab, "H"))
  expect heading(tab) == "Slice H on the board"
  press_at(tab, rim_of(tab, "D"))
  expect heading(tab) == "Slice D over slice K"

  (from, lowest) = (rim_of(tab, "D"), rim_of(tab, "H"))
  tab.point_at(whole_stack, from.0, from.1)
  tab.pointer_down()
  for y in [from.1 + 10.0, lowest.1 + 10.0] {
    tab.point_at(whole_stack, from.0, y)
    wait(400ms)
  }

  tab.pointer_up()
  wait(1s)
  expect stack_letters(tab) == "DHK"
}

test "each of eleven slices in a low window is picked up by its own rim" {
  set_time_limit(2m)
  tab = open_game(game_rightly_stacked(vintage, 11), on: Device { width: 1366, height: 625 })
  for slice in 0..11 {
    letter = letter_of(vintage, slice)
    press_at(tab, rim_of(tab, letter))
    expect heading(tab).starts_with("Slice {letter} o")
  }
}

// The highest slice whose picture has any paint at this point. Near an outline, it's none.
fn slice_seen_at(tab: BrowserTab, x: F64, y: F64) -> Text? {
  (whole, top_first) = (tab.bounding_box(whole_stack), tab.texts(css(".slab .letter")))
  for at, picture in tab.bounding_boxes(css(".slab canvas")) {
    letter = top_first[at]
    (across, down) = (whole.x + x - picture.x, whole.y + y - picture.y)
    painted = [down - 2.0, down + 2.0].count(near => {
      0.0 <= near < picture.height and tab.color_at(picture_of(letter), across, near).a > 0
    })

    if painted > 0 {
      return if painted == 2 { letter } else { none }
    }
  }

  none
}

test "wherever a stacked slice can be seen, a press picks up that slice" {
  set_time_limit(3m)
  (game, device) = each(
    (game_rightly_stacked(mild, 4), touch_screen(390, 844)),
    (game_rightly_stacked(vintage, 11), Device { width: 1366, height: 625 }),
    (game_rightly_stacked(vintage, 5), Device { width: 1920, height: 950 }),
  )
  tab = open_game(game, on: device)
  (whole, pictures) = (tab.bounding_box(whole_stack), tab.bounding_boxes(css(".slab canvas")))
  var draw = random.new(device.width), pressed = 0
  while pressed < 16 {
    picture = pictures[draw.below(pictures.size)]
    x = picture.x - whole.x + picture.width * (0.01 + 0.98 * draw.float())
    y = picture.y - whole.y + picture.height * draw.float()
    letter = slice_seen_at(tab, x, y) else continue
    press_at(tab, (x, y), is_touch: device.is_touch)
    expect heading(tab).starts_with("Slice {letter} o")
    tab.press("s")
    pressed += 1
  }
}
