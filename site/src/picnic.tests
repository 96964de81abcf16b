import test_tabs { BrowserTab, css, wait }
import ./helpers {
  Device, board, game_with_stack, heading, laptop, mature, open_cheese, stack_letters, store_only,
  touch_screen, vintage,
}
import ./names
import ./rules/level { Label, Level }
import ./rules/piece { SliceId }

with test_tabs

fn expect_board_and_buttons_in_view(tab: BrowserTab, phone: Device) {
  picture = tab.bounding_box(board)
  buttons = tab.bounding_boxes(css(".controls button"))
  expect picture.width >= 224.0 and picture.height >= 224.0
  expect buttons.size == 6 and not buttons.any(button => button.overlaps(picture))
  for box in buttons + [picture] {
    expect box.x >= 0.0 and box.x + box.width <= F64(phone.width)
    expect box.y >= 0.0 and box.y + box.height <= F64(phone.height)
  }

  expect not tab.overflows_horizontally(css("html"))
}

test "on a phone held sideways, the slice that's picked up can be seen" {
  phone = touch_screen(844, 390)
  tab = open_cheese(mature, on: phone)
  for button in ["Slice E", "Stack it", "Slice H"] { tab.tap(button) }
  expect_board_and_buttons_in_view(tab, phone)
}

test "sideways, each of twelve slices leaves the board and its buttons in view" {
  set_time_limit(2m)
  phone = each(touch_screen(844, 390), touch_screen(667, 375))
  tab = open_cheese(Label { level: :vintage, batch: 7 }, on: phone)
  for letter in "BGL".chars {
    for button in ["Slice {letter}", "Stack it"] { tab.tap(button) }
  }

  for letter in "ABCDEFGHIJKL".chars {
    tab.tap("Slice {letter}")
    expect_board_and_buttons_in_view(tab, phone)
  }
}

// From a small phone to a very large one, which is as wide as a small desktop.
const sideways_phones: List<Device> = [
  touch_screen(640, 360),
  touch_screen(667, 375),
  touch_screen(844, 390),
  touch_screen(896, 414),
  touch_screen(998, 448),
]

test "sideways, every way to pick up a slice of any cheese leaves the board in view" {
  set_time_limit(3m)
  level = each(Level.all)
  label = Label { level, batch: 999 }
  slices = List.filled_by(level.slice_count, slice => SliceId(slice))
  last = "Slice {names.letter(level.slice_count - 1)}"

  // B lies on wax, which gets the longest advice.
  on_wax = game_with_stack(label, slices.reversed()[..2])
  wrong = game_with_stack(label, slices.reversed())
  tab = open_cheese(label, on: sideways_phones[0])
  for phone in sideways_phones {
    tab.resize(phone.width, phone.height)
    store_only(tab, on_wax)
    for slice in ["Slice C", last, "Slice A", "Slice B"] {
      tab.tap(slice)
      expect_board_and_buttons_in_view(tab, phone)
    }

    // This button is at the very end of the page.
    tab.tap("Turn the stack over")
    tab.press("down")
    expect_board_and_buttons_in_view(tab, phone)

    store_only(tab, wrong.judged())
    tab.tap("Mend it")
    expect_board_and_buttons_in_view(tab, phone)
  }
}

test "sideways, a finger scrolls down to the stack, whose slices can still be dragged" {
  phone = touch_screen(667, 375)
  tab = open_cheese(mature, on: phone)
  store_only(tab, game_with_stack(mature, [0, 1, 2]))
  before = tab.bounding_box(css(".slabs"))
  tab.finger_down("Slice H", 30.0, 30.0)
  tab.finger_move("Slice H", 30.0, -60.0)
  tab.finger_up()
  expect tab.bounding_box(css(".slabs")).y < before.y - 50.0

  tab.drag("Move slice A", "Move slice B")
  wait(1s)
  expect stack_letters(tab) == "BAC"
  expect_board_and_buttons_in_view(tab, phone)
}

fn expect_to_fit(tab: BrowserTab, phone: Device) {
  if phone.width > phone.height { expect_board_and_buttons_in_view(tab, phone) }
  expect not tab.overflows_horizontally(css("html")) and not tab.is_visible(css(".missing"))
}

test "on a phone, six piles of two and then one of twelve all fit" {
  set_time_limit(3m)
  phone = each(touch_screen(844, 390), touch_screen(667, 375), touch_screen(320, 700))
  tab = open_cheese(vintage, on: phone)
  pairs = ["A-B", "C-D", "E-F", "G-H", "I-J", "K-L"]
  for pair in pairs {
    for letter in pair.split('-') {
      for button in ["Slice {letter}", "Stack it"] { tab.tap(button) }
    }

    tab.tap("Set aside")
  }

  for pair in pairs {
    tab.tap("Pile {pair}")
    expect_to_fit(tab, phone)
  }

  for pair in pairs {
    for button in ["Pile {pair}", "Stack it"] { tab.tap(button) }
  }

  for button in ["Set aside", "Pile A-B-C-D-E-F-G-H-I-J-K-L"] { tab.tap(button) }
  expect heading(tab) == "Pile A-B-C-D-E-F-G-H-I-J-K-L on the board"
  expect_to_fit(tab, phone)
}

test "on any phone, the longest name of a pile leaves room for the board" {
  set_time_limit(2m)
  tab = open_cheese(vintage, on: sideways_phones[0])
  store_only(tab, game_with_stack(vintage, List.filled_by(12, at => SliceId(at))))
  for button in ["Slice B", "Set aside"] { tab.tap(button) }
  tab.press("down")
  for name in ["B-C-D-E-F-G-H-I-J-K-L over slice A", "A-B-C-D-E-F-G-H-I-J-K-L on the board"] {
    expect heading(tab) == "Pile {name}"
    for phone in sideways_phones + [touch_screen(320, 700)] {
      tab.resize(phone.width, phone.height)
      expect_to_fit(tab, phone)
    }

    for key in ["s", "a", "down"] { tab.press(key) }
  }
}

test "on a phone the stack has no empty outlines, and leaves no gap where they'd be" {
  set_time_limit(2m)
  tab = open_cheese(vintage, on: touch_screen(1280, 800))
  store_only(tab, game_with_stack(vintage, [0, 1, 2]))
  wait(200ms)
  expect tab.is_visible(css(".missing")) and tab.count(css(".missing")) == 9
  for phone in sideways_phones + [touch_screen(320, 700), touch_screen(390, 844)] {
    tab.resize(phone.width, phone.height)
    expect not tab.is_visible(css(".missing"))
    title = tab.bounding_box(css(".panel h2"))
    expect 0.0 < tab.bounding_box("Slice C").y - (title.y + title.height) < 60.0
  }
}

fn with_eleven_stacked(tab: BrowserTab) {
  eleven = List.filled_by(11, at => SliceId(at))
  store_only(tab, game_with_stack(vintage, eleven))
  wait(200ms)
}

test "on a laptop, eleven stacked slices and the stack's two buttons are all in view" {
  set_time_limit(2m)
  tab = open_cheese(vintage, on: laptop)
  with_eleven_stacked(tab)
  slices = tab.bounding_boxes(css(".slab"))
  (turn, again) = (tab.bounding_box("Turn the stack over"), tab.bounding_box("Start again"))
  expect slices.size == 11 and turn.y == again.y and not turn.overlaps(again)
  expect slices.all(slice => slice.y + slice.height <= again.y)
  for box in slices + [turn, again] {
    expect box.x >= 0.0 and box.x + box.width <= 1366.0
    expect box.y >= 0.0 and box.y + box.height <= 768.0
  }
}

test "on a phone, Start again takes nothing from the board, and can be scrolled to and pressed" {
  set_time_limit(2m)

  // The board's widths were measured on a touch screen, before there was a Start again.
  (phone, board_width) = each((touch_screen(320, 700), 287.0), (touch_screen(667, 375), 241.0))
  tab = open_cheese(vintage, on: phone)
  with_eleven_stacked(tab)
  expect tab.bounding_box(board).width.round() == board_width
  expect_board_and_buttons_in_view(tab, phone)
  expect not tab.overflows_horizontally(css(".panel"))
  expect tab.bounding_box("Start again").height >= 44.0

  tab.tap("Start again")
  expect tab.is_visible("0 of 12")
  expect_to_fit(tab, phone)
}
