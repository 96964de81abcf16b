import test_tabs { BrowserTab, css, wait }
import ./helpers {
  advice, heading, letter_of, mild, open_cheese, pick_and_align, stack_letters, stack_slices,
}

with test_tabs

fn open_with_stack(letters: [Str]) -> BrowserTab {
  tab = open_cheese(mild)
  for name in letters {
    tab.click("Slice {name}")
    tab.click("Stack it")
  }

  tab
}

test "the stack is listed from the top down, and counted" {
  tab = open_with_stack([])
  expect tab.is_visible("0 of 5") and tab.is_disabled("Turn the stack over")
  for name in ["C", "A", "D"] {
    tab.click("Slice {name}")
    tab.click("Stack it")
  }

  expect stack_letters(tab) == "DAC" and tab.is_visible("3 of 5")

  // These joins are wrong, but only the lamp may say so.
  expect tab.count(css(".fault")) == 0
}

test "a slice in the middle can be looked through, left where it is, or taken off" {
  tab = open_with_stack(["C", "A", "D"])
  tab.click("Slice A")
  expect heading(tab) == "Slice A over slice C"
  tab.click("Done")
  expect stack_letters(tab) == "DAC"
  tab.click("Slice A")
  tab.click("Take off")
  expect stack_letters(tab) == "DC" and tab.texts(css(".grass .letter")) == ["A", "B", "E"]
}

test "a slice can be dragged to another place in the stack" {
  tab = open_with_stack(["C", "A", "D", "B"])
  tab.drag("Move slice B", "Move slice A")
  wait(1s)
  expect stack_letters(tab) == "DABC"
  tab.click("Slice B")
  expect heading(tab) == "Slice B over slice C"
}

test "a stack that began in the middle can be turned over and built on at its other end" {
  tab = open_cheese(mild)
  stack_slices(tab, mild, [3, 4])
  tab.click("Turn the stack over")
  pick_and_align(tab, mild, 2, is_flipped: true)
  expect heading(tab) == "Slice {letter_of(mild, 2)} over slice {letter_of(mild, 3)}"
  expect advice(tab).ends_with("It fits!")
}
