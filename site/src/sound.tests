import test_tabs
import ./helpers { Listener, heading, letter_of, mild, open_cheese, pick_and_align, stack_slices }

with test_tabs, Speaker = Listener {}

test "Mute silences the game, until it's pressed again" {
  tab = open_cheese(mild)
  for button in ["Mute", "Slice A", "Turn left", "Flip", "Stack it"] { tab.click(button) }
  expect Speaker.heard == []
  for button in ["Mute", "Slice B", "Turn left"] { tab.click(button) }
  expect Speaker.heard == [:tick]
  for button in ["Flip", "Stack it"] { tab.click(button) }
  expect Speaker.heard == [:tick, :flip, :thud]
}

test "Mute silences the fanfare and the groan too" {
  tab = open_cheese(mild)
  tab.click("Mute")
  for _ in 0..5 { tab.click("Hint") }
  for key in ["down", "f", "s"] { tab.press(key) }
  expect heading(tab) == "1 join is wrong" and Speaker.heard == []
}

test "a wrong cheese gets the groan, and a whole one gets the fanfare" {
  set_time_limit(2m)
  tab = open_cheese(mild)
  stack_slices(tab, mild, [0, 1, 2, 3])
  pick_and_align(tab, mild, 4)
  tab.click("Turn left")
  expect not Speaker.heard.has(:groan) and not Speaker.heard.has(:fanfare)

  Speaker.heard = []
  tab.click("Stack it")
  expect Speaker.heard == [:thud, :groan]

  Speaker.heard = []
  for button in ["Slice {letter_of(mild, 4)}", "Turn right"] { tab.click(button) }
  expect Speaker.heard == [:tick]
  tab.click("Done")
  expect Speaker.heard == [:tick, :fanfare]
}
