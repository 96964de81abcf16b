import test_tabs { BrowserTab, css }
import ./helpers {
  advice, heading, laptop, letter_of, mild, open_cheese, pick_and_align, saved_album, stack_letters,
  stack_slices,
}
import ./rules/maker

with test_tabs

test "each hint says what it did, and five of them finish a mild cheese" {
  tab = open_cheese(mild)
  (first, second) = (letter_of(mild, 0), letter_of(mild, 1))
  tab.click("Hint")
  expect advice(tab) == "Slice {first} is an end, so it can go first."
  tab.click("Hint")
  expect advice(tab) == "Slice {second} goes on slice {first}, like this."
  tab.click("Done")
  tab.click("Slice {second}")
  expect stack_letters(tab) == first + second and advice(tab).ends_with("It fits!")
  for _ in 0..3 { tab.click("Hint") }
  expect heading(tab) == "The cheese is whole again!" and tab.is_disabled("Hint")
}

test "a hint's words outlast a press on the slice in hand, but not Undo or Redo" {
  tab = open_cheese(mild, on: laptop)
  for _ in 0..2 { tab.click("Hint") }
  expect advice(tab) == "Slice C goes on slice E, like this."
  tab.click("Slice C")
  expect advice(tab) == "Slice C goes on slice E, like this."
  tab.click("Undo")
  expect heading(tab) == "Slice E on the board"
  expect advice(tab) == "This one goes at the bottom. Flip it if you like, so that holes face up."
  tab.click("Redo")
  expect heading(tab) == "Slice C over slice E" and advice(tab) == "All 7 holes meet. It fits!"
}

test "one hint mends a cheese whose bottom slice is a notch out" {
  set_time_limit(2m)
  tab = open_cheese(mild)
  pick_and_align(tab, mild, 0)
  for button in ["Turn left", "Stack it"] { tab.click(button) }
  stack_slices(tab, mild, [1, 2, 3, 4])
  expect heading(tab) == "1 join is wrong"
  tab.click("Hint")
  expect heading(tab) == "The cheese is whole again!"
}

test "a hint doesn't scatter the slices that were rightly joined on top of wax" {
  tab = open_cheese(mild)
  stack_slices(tab, mild, [4, 0, 1, 2, 3])
  tab.click("Hint")
  expect stack_letters(tab).size == 5 and heading(tab) == "The cheese is whole again!"
}

test "Undo puts a stacked slice back in hand, and Redo stacks it again" {
  tab = open_cheese(mild)
  expect tab.is_disabled("Undo")
  tab.click("Slice B")
  tab.click("Stack it")
  tab.click("Undo")
  expect stack_letters(tab) == ""
    and heading(tab) == "Slice B on the board"
    and tab.is_disabled("Undo")
  tab.click("Redo")
  expect stack_letters(tab) == "B"
    and heading(tab) == "Slice B is on top"
    and tab.is_disabled("Redo")
}

test "a run of turns is undone at once, but no further than the move before it" {
  tab = open_cheese(mild)
  tab.click("Hint")
  tab.click("Hint")
  for _ in 0..3 { tab.click("Turn right") }
  expect not advice(tab).ends_with("It fits!")
  tab.click("Undo")
  expect advice(tab).ends_with("It fits!")
}

// How many notches slices A and B of Mild No. 7 have been turned to the right.
fn turns_of_a_and_b(tab: BrowserTab) -> (Int, Int) {
  pieces = saved_album(tab).game(mild)?.arrangement.pieces else panic("it wasn't saved")
  scattered = maker.scatter(mild).pieces
  (pieces[0].turn - scattered[0].turn, pieces[1].turn - scattered[1].turn)
}

test "a pick-up ends a run of turns, and so does Undo" {
  tab = open_cheese(mild, on: laptop)
  for slice in ["Slice A", "Slice B"] {
    for button in [slice, "Turn right", "Turn right"] { tab.click(button) }
  }

  expect turns_of_a_and_b(tab) == (2, 2)
  tab.click("Undo")
  expect turns_of_a_and_b(tab) == (2, 0) and heading(tab) == "Slice B on the board"
  expect tab.is_enabled("Redo")
  tab.click("Turn left")
  expect turns_of_a_and_b(tab) == (2, -1) and tab.is_disabled("Redo")
  tab.click("Undo")
  expect turns_of_a_and_b(tab) == (2, 0) and heading(tab) == "Slice B on the board"
  tab.click("Undo")
  expect turns_of_a_and_b(tab) == (0, 0) and heading(tab) == "Slice A on the board"
  expect tab.is_disabled("Undo")
}

test "looking at a slice and putting it back leaves nothing to undo" {
  tab = open_cheese(mild)
  tab.click("Slice B")
  tab.click("Put back")
  expect tab.is_disabled("Undo")
}

test "the help lists the keys, which don't play while it's open" {
  tab = open_cheese(mild)
  tab.click("How to play")
  expect tab.has_text(css("dialog"), "Pick up the next slice")
  tab.press("h")
  tab.click("Got it")
  expect stack_letters(tab) == "" and tab.count(css("dialog")) == 0
}

test "the help explains piles, and lists their key" {
  tab = open_cheese(mild)
  tab.click("How to play")
  expect tab.has_text(css("dialog ol"), "as a pile")
  expect tab.has_text(css("dialog .shortcuts"), "Set aside")
}

test "the help mentions Start again, which has no key" {
  tab = open_cheese(mild)
  tab.click("How to play")
  expect tab.has_text(css("dialog ol"), "Start again")
  expect not tab.has_text(css("dialog .shortcuts"), "Start again")
}

test "Mute is remembered" {
  tab = open_cheese(mild)
  expect tab.attribute("Mute", "aria-pressed") == "false"
  tab.click("Mute")
  tab.reload()
  expect tab.attribute("Mute", "aria-pressed") == "true"
}
