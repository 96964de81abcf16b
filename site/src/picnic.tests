import test_tabs { BrowserTab, css, open_blank_tab, wait }
import ./helpers { game_with_stack, mature, saved_text, stack_letters }
import ./rules/level { Label, Level }
import ./rules/piece { SliceId }

with test_tabs

data Phone { width: Int, height: Int }

fn open_on(phone: Phone, label: Label) -> BrowserTab {
  tab = open_blank_tab()
  tab.add_touch_screen()
  tab.resize(phone.width, phone.height)
  tab.set_frame_rate(5)
  tab.visit("/?cheese={label.code()}")
  tab
}

fn expect_board_and_buttons_in_view(tab: BrowserTab, phone: Phone) {
  board = tab.bounding_box(css(".stage canvas"))
  buttons = tab.bounding_boxes(css(".controls button"))
  expect board.width >= 224.0 and board.height >= 224.0
  expect buttons.size == 6 and not buttons.any(button => button.overlaps(board))
  for box in buttons + [board] {
    expect box.x >= 0.0 and box.x + box.width <= F64(phone.width)
    expect box.y >= 0.0 and box.y + box.height <= F64(phone.height)
  }

  expect not tab.overflows_horizontally(css("html"))
}

test "on a phone held sideways, the slice that's picked up can be seen" {
  phone = Phone { width: 844, height: 390 }
  tab = open_on(phone, mature)
  for button in ["Slice E", "Stack it", "Slice H"] { tab.tap(button) }
  expect_board_and_buttons_in_view(tab, phone)
}

test "sideways, each of twelve slices leaves the board and its buttons in view" {
  set_time_limit(2m)
  phone = each(Phone { width: 844, height: 390 }, Phone { width: 667, height: 375 })
  tab = open_on(phone, Label { level: :vintage, batch: 7 })
  for letter in "BGL".chars {
    for button in ["Slice {letter}", "Stack it"] { tab.tap(button) }
  }

  for letter in "ABCDEFGHIJKL".chars {
    tab.tap("Slice {letter}")
    expect_board_and_buttons_in_view(tab, phone)
  }
}

// From a small phone to a very large one, which is as wide as a small desktop.
const sideways_phones: List<Phone> = [
  Phone { width: 640, height: 360 },
  Phone { width: 667, height: 375 },
  Phone { width: 844, height: 390 },
  Phone { width: 896, height: 414 },
  Phone { width: 998, height: 448 },
]

test "sideways, every way to pick up a slice of any cheese leaves the board in view" {
  set_time_limit(3m)
  level = each(Level.all)
  label = Label { level, batch: 999 }
  slices = List.filled_by(level.slice_count, slice => SliceId(slice))
  last = "Slice {play.letter(level.slice_count - 1)}"

  // B lies on wax, which gets the longest advice.
  begun = game_with_stack(label, slices.reversed()[..2])
  wrong = game_with_stack(label, slices.reversed())
  tab = open_on(sideways_phones[0], label)
  for phone in sideways_phones {
    tab.resize(phone.width, phone.height)
    tab.store(:local, "album", saved_text(begun))
    for slice in ["Slice C", last, "Slice A", "Slice B"] {
      tab.tap(slice)
      expect_board_and_buttons_in_view(tab, phone)
    }

    // This button is at the very end of the page.
    tab.tap("Turn the stack over")
    tab.press("down")
    expect_board_and_buttons_in_view(tab, phone)

    tab.store(:local, "album", saved_text(wrong.judged()))
    tab.tap("Mend it")
    expect_board_and_buttons_in_view(tab, phone)
  }
}

test "sideways, a finger scrolls down to the stack, whose slices can still be dragged" {
  phone = Phone { width: 667, height: 375 }
  tab = open_on(phone, mature)
  tab.store(:local, "album", saved_text(game_with_stack(mature, [0, 1, 2])))
  before = tab.bounding_box(css(".pile"))
  tab.finger_down("Slice H", 30.0, 30.0)
  tab.finger_move("Slice H", 30.0, -60.0)
  tab.finger_up()
  expect tab.bounding_box(css(".pile")).y < before.y - 50.0

  tab.drag("Move slice A", "Move slice B")
  wait(1s)
  expect stack_letters(tab) == "CAB"
  expect_board_and_buttons_in_view(tab, phone)
}
