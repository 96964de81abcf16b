import test_tabs { BrowserTab, css, open_blank_tab }
import ./helpers { mature }
import ./rules/level { Label }

with test_tabs

data Phone { width: Int, height: Int }

fn open_on(phone: Phone, label: Label) -> BrowserTab {
  tab = open_blank_tab()
  tab.add_touch_screen()
  tab.resize(phone.width, phone.height)
  tab.set_frame_rate(5)
  tab.visit("/?cheese={label.code()}")
  tab
}

fn expect_board_and_buttons_in_view(tab: BrowserTab, phone: Phone) {
  board = tab.bounding_box(css(".stage canvas"))
  buttons = tab.bounding_boxes(css(".controls button"))
  expect board.width >= 224.0 and board.height >= 224.0
  expect buttons.size == 5 and not buttons.any(button => button.overlaps(board))
  for box in buttons + [board] {
    expect box.x >= 0.0 and box.x + box.width <= F64(phone.width)
    expect box.y >= 0.0 and box.y + box.height <= F64(phone.height)
  }

  expect not tab.overflows_horizontally(css("html"))
}

test "on a phone held sideways, the slice that's picked up can be seen" {
  phone = Phone { width: 844, height: 390 }
  tab = open_on(phone, mature)
  for button in ["Slice E", "Stack it", "Slice H"] { tab.tap(button) }
  expect_board_and_buttons_in_view(tab, phone)
}

test "sideways, each of twelve slices leaves the board and its buttons in view" {
  set_time_limit(2m)
  phone = each(Phone { width: 844, height: 390 }, Phone { width: 667, height: 375 })
  tab = open_on(phone, Label { level: :vintage, batch: 7 })
  for letter in "BGL".chars {
    for button in ["Slice {letter}", "Stack it"] { tab.tap(button) }
  }

  for letter in "ABCDEFGHIJKL".chars {
    tab.tap("Slice {letter}")
    expect_board_and_buttons_in_view(tab, phone)
  }
}
