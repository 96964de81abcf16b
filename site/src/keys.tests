import test_tabs { wait }
import ./helpers {
  advice, heading, laptop, letter_of, mild, open_cheese, stack_letters, stack_slices,
}

with test_tabs

test "the up and down keys go round the slices that are still on the grass" {
  tab = open_cheese(mild)
  for key in ["down", "down", "s", "down", "down"] { tab.press(key) }
  expect heading(tab) == "Slice C over slice B"
  for key in ["up", "up"] { tab.press(key) }
  expect heading(tab) == "Slice E over slice B"
  tab.press("b")
  expect heading(tab) == "Slice B is on top"
}

test "once every slice is stacked, the up and down keys go round the stack" {
  set_time_limit(2m)
  tab = open_cheese(mild, on: laptop)
  stack_slices(tab, mild, [0, 1, 2, 3, 4])
  expect heading(tab) == "The cheese is whole again!"
  for (key, shown) in [
    ("down", "Slice A over slice D"),
    ("down", "Slice D over slice B"),
    ("up", "Slice A over slice D"),
    ("up", "Slice E on the board"),
  ] {
    tab.press(key)
    expect heading(tab) == shown
  }
}

test "holding the key H down gives only one hint" {
  tab = open_cheese(mild, on: laptop)
  tab.key_down("h")
  for _ in 0..3 { tab.key_repeat("h") }
  tab.key_up("h")
  expect stack_letters(tab) == "E"
}

test "the keys turn, flip and undo" {
  tab = open_cheese(mild)
  for key in ["h", "h", "left"] { tab.press(key) }
  expect not advice(tab).ends_with("It fits!")
  tab.click("Turn right")
  expect advice(tab).ends_with("It fits!")
  tab.press("f")
  expect not advice(tab).ends_with("It fits!")
  tab.press("ctrl+z")
  expect advice(tab).ends_with("It fits!")
}

test "keys that need a slice in hand do nothing without one" {
  tab = open_cheese(mild)
  for key in ["left", "f", "s", "b", "o", "ctrl+z"] { tab.press(key) }
  expect heading(tab) == "Pick up a slice" and tab.is_disabled("Undo")
}

test "while a slice is being moved in the stack, the arrows move only that" {
  tab = open_cheese(mild)
  for key in ["down", "s", "down", "s"] { tab.press(key) }
  tab.press_in("Move slice B", "space")
  tab.press("down")
  tab.press("space")
  wait(1s)
  expect stack_letters(tab) == "BA" and heading(tab) == "Slice A is on top"
}

test "the keys still work after a button has disabled itself, and a held arrow keeps turning" {
  tab = open_cheese(mild)
  for _ in 0..2 { tab.click("Hint") }
  for _ in 0..3 { tab.click("Turn left") }
  tab.click("Done")
  tab.press("ctrl+z")
  tab.press("ctrl+shift+z")
  tab.click("Slice {letter_of(mild, 1)}")
  tab.key_down("right")
  for _ in 0..2 { tab.key_repeat("right") }
  tab.key_up("right")
  expect advice(tab).ends_with("It fits!")
  tab.click("Done")
  tab.press("o")
  expect heading(tab) == "Slice {letter_of(mild, 0)} is on top"
}
