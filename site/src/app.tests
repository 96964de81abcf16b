import test_tabs { BrowserTab, css, wait }
import ./helpers {
  advice, board, heading, mild, open_cheese, open_page, prize, stack_letters, stack_slices,
  touch_screen,
}
import ./rules/level { Label }

with test_tabs

test "each slice of the cheese in the address is on the grass" {
  tab = open_page("/?cheese=nutty-3")
  expect tab.texts(css(".grass .letter")) == ["A", "B", "C", "D", "E", "F", "G"]
  expect tab.is_visible("Nutty No. 3")
}

test "an address that names no cheese shows the first screen" {
  tab = open_page("/?cheese=brie-0")
  expect tab.texts(css(".level")) == [
    "Mild 5 slices Matches light up",
    "Nutty 7 slices Matches light up",
    "Mature 9 slices By eye alone",
    "Vintage 12 slices By eye alone",
  ]
}

test "the first join in README.md goes as it says" {
  tab = open_page("/?cheese=mild-7")
  expect tab.is_visible("Mild No. 7") and heading(tab) == "Pick up a slice"
  tab.click("Slice E")
  expect heading(tab) == "Slice E on the board"
  tab.click("Stack it")
  expect heading(tab) == "Slice E is on top"
  tab.click("Slice C")
  expect heading(tab) == "Slice C over slice E"
  expect advice(tab) == "0 of 7 holes meet. Drag to turn it, flip it, or try another."
  tab.click("Flip")
  for _ in 0..9 { tab.press("left") }
  expect advice(tab) == "All 7 holes meet. It fits!"
  tab.click("Stack it")
  expect heading(tab) == "Slice C is on top" and tab.is_visible("2 of 5")
}

test "a cheese that's left half done can be carried on from the first screen" {
  tab = open_page("/")
  tab.click("Play Vintage")
  expect tab.count(css(".grass button")) == 12
  tab.click("Slice L")
  tab.click("Stack it")
  tab.click("Put the Cheese Back")
  expect tab.texts(css(".note")) == ["Carry on: 1 stacked"]
  tab.click("Play Vintage")
  expect stack_letters(tab) == "L"
}

test "New cheese starts afresh, and Back returns to the old one" {
  tab = open_cheese(mild)
  tab.click("Slice B")
  tab.click("Stack it")
  tab.click("Slice C")
  tab.click("New cheese")
  expect stack_letters(tab) == "" and heading(tab) == "Pick up a slice" and tab.is_disabled("Undo")
  tab.back()
  expect stack_letters(tab) == "B" and tab.is_visible("Mild No. 7")
}

test "a win shows its rosette and its time, which the first screen remembers" {
  tab = open_cheese(mild)
  wait(65s)
  stack_slices(tab, mild, [0, 1, 2, 3, 4])
  expect prize(tab) == "Gold in 1:05"
  tab.click("Copy a link to this one")
  expect (tab.copied() else "").ends_with("/?cheese=mild-7")
  tab.click("Put the Cheese Back")
  expect tab.texts(css(".note")) == ["Gold in 1:05"]
}

test "undoing a hint doesn't win back the gold, and a win leads on to a harder cheese" {
  set_time_limit(2m)
  tab = open_cheese(mild)
  tab.click("Hint")
  tab.click("Undo")
  stack_slices(tab, mild, [0, 1, 2, 3, 4])
  expect prize(tab).starts_with("Bronze")
  tab.click("On to Nutty")
  expect tab.count(css(".grass button")) == 7
}

test "on a phone nothing spills sideways, and the board and all twelve slices are in view" {
  tab = open_page("/", on: touch_screen(390, 844))
  expect not tab.overflows_horizontally(css("html"))
  tab.tap("Play Vintage")
  tab.tap("Slice A")
  expect not tab.overflows_horizontally(css("html"))
  expect tab.bounding_box(board).y > 0.0
  expect tab.bounding_boxes(css(".grass button")).all(box => box.y + box.height <= 844.0)
}

test "the longest label doesn't push the buttons off a small phone" {
  tab = open_page("/?cheese=vintage-999")
  tab.resize(360, 740)
  button = tab.bounding_box("How to play")
  expect button.x + button.width <= 360.0
}

// These are the narrowest phone's, and the widths on each side of where the layout changes.
fn expect_to_fit_every_width(tab: BrowserTab) {
  for width in [320, 360, 671, 672, 895, 896, 1023, 1024] {
    tab.resize(width, 700)
    expect not tab.overflows_horizontally(css("html"))
  }
}

test "no screen spills sideways at any width" {
  set_time_limit(3m)
  tab = open_cheese(Label { level: :vintage, batch: 999 })
  for key in ["h", "h"] { tab.press(key) }
  expect_to_fit_every_width(tab)
  for _ in 0..10 { tab.press("h") }
  expect heading(tab) == "The cheese is whole again!"
  expect_to_fit_every_width(tab)
  for key in ["down", "f", "s"] { tab.press(key) }
  expect heading(tab) == "1 join is wrong"
  expect_to_fit_every_width(tab)
  tab.click("Put the Cheese Back")
  expect_to_fit_every_width(tab)
}

test "on a phone, choosing a slice in the stack brings the board back into view" {
  tab = open_cheese(mild)
  tab.resize(390, 600)
  for _ in 0..2 { tab.click("Hint") }
  tab.click("Turn the stack over")
  expect tab.bounding_box(board).y < 0.0
  tab.click(css(".slabs li:last-child .slab"))
  wait(1s)
  expect tab.bounding_box(board).y > 0.0
}

test "clicking about at random never breaks the page" {
  set_time_limit(3m)
  tab = open_cheese(mild)
  tab.run_random_steps(60)
}
