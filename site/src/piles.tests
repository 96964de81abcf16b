// Piles, as they're played. Mild No. 7 is E, C, B, D, A from the bottom up, and Mature No. 7 is
// E, I, D, F, A, H, G, B, C.
import test_tabs { BrowserTab, css, wait }
import ./helpers {
  advice, heading, mature, mild, on_grass, open_cheese, pick_and_align, prize, stack_letters,
  stack_slices,
}

with test_tabs

// Turns what's in hand all the way round, and then on to the turn at which it fits.
fn turn_to_the_only_fit(tab: BrowserTab) {
  var fitting = List<Int>()
  for turn in 0..24 {
    if advice(tab).ends_with("It fits!") { fitting.push(turn) }
    tab.press("right")
  }

  expect fitting.size == 1
  for _ in 0..fitting[0] { tab.press("right") }
}

test "a run that's set aside waits on the grass, and finishes the cheese" {
  set_time_limit(2m)
  tab = open_cheese(mild)
  expect tab.is_disabled("Set aside")
  stack_slices(tab, mild, [2, 3, 4])
  for button in ["Slice B", "Turn left", "Done", "Set aside"] { tab.click(button) }
  expect tab.is_visible("0 of 5") and tab.is_disabled("Set aside")
  expect on_grass(tab) == ["Pile B-D-A", "", "Slice C", "", "Slice E"]
  expect tab.texts(css(".grass .count")) == ["×3"]

  stack_slices(tab, mild, [0, 1])
  tab.click("Pile B-D-A")
  expect heading(tab) == "Pile B-D-A over slice C"
  expect tab.attribute("Pile B-D-A", "aria-pressed") == "true"
  turn_to_the_only_fit(tab)
  tab.click("Stack it")
  expect prize(tab) == "Gold in 0:00"
}

test "a pile that's upside down takes one flip, and stacking it is one step to undo" {
  set_time_limit(2m)
  tab = open_cheese(mild)
  stack_slices(tab, mild, [4, 3, 2], is_flipped: true)
  tab.click("Set aside")
  stack_slices(tab, mild, [0, 1])
  tab.click("Pile A-D-B")
  expect heading(tab) == "Pile A-D-B over slice C"
  expect advice(tab) == "Its underside is wax. Flip it over."
  tab.click("Flip")
  expect heading(tab) == "Pile B-D-A over slice C"
  turn_to_the_only_fit(tab)
  tab.click("Stack it")
  expect prize(tab) == "Gold in 0:00"
  tab.click("Undo")
  expect stack_letters(tab) == "EC" and heading(tab) == "Pile B-D-A over slice C"
}

test "Set aside lifts from the stacked slice in hand, or else lifts the whole stack" {
  set_time_limit(2m)
  tab = open_cheese(mature)
  stack_slices(tab, mature, [0, 1, 2, 3, 4])
  tab.click("Slice D")
  tab.press("a")
  expect stack_letters(tab) == "EI" and heading(tab) == "Slice I is on top"
  for name in ["Pile D-F-A", "Slice B", "Slice C", "Slice G", "Slice H", "Pile D-F-A"] {
    tab.press("down")
    expect heading(tab) == "{name} over slice I"
  }

  for name in ["Slice H", "Slice G", "Slice C", "Slice B", "Pile D-F-A"] {
    tab.press("up")
    expect heading(tab) == "{name} over slice I"
  }

  tab.click("Undo")
  expect stack_letters(tab) == "EIDFA"
  for button in ["Slice A", "Set aside"] { tab.click(button) }
  expect on_grass(tab)[0] == "Slice A" and tab.count(css(".grass .count")) == 0
  for button in ["Slice B", "Set aside"] { tab.click(button) }
  expect on_grass(tab)
    == ["Slice A", "Slice B", "Slice C", "Pile E-I-D-F", "", "", "Slice G", "Slice H", ""]
  expect heading(tab) == "Slice B on the board"
}

test "a pile stays in hand while the stack is set aside, and is put back as it now lies" {
  tab = open_cheese(mild)
  for key in ["down", "s", "down", "s", "a", "up", "s", "up", "s", "down", "f"] { tab.press(key) }
  tab.click("Set aside")
  expect heading(tab) == "Pile B-A on the board"
  tab.click("Put back")
  expect heading(tab) == "Pick up a slice"
  expect on_grass(tab) == ["Pile B-A", "", "Slice C", "Pile E-D", ""]
  for _ in 0..2 { tab.click("Undo") }
  expect heading(tab) == "Pile A-B over slice D"
  tab.click("Redo")
  expect heading(tab) == "Pile B-A over slice D"
}

test "holding the key A down sets aside only once" {
  tab = open_cheese(mild)
  for key in ["down", "s", "down", "s", "down", "s"] { tab.press(key) }
  tab.click("Slice B")
  tab.key_down("a")
  tab.key_repeat("a")
  tab.key_up("a")
  expect stack_letters(tab) == "A"
}

test "a hint takes just the rightly joined slices out of a pile" {
  set_time_limit(2m)
  tab = open_cheese(mature)
  stack_slices(tab, mature, [6, 5, 3, 2, 7], is_flipped: true)
  tab.click("Set aside")
  expect on_grass(tab)[1] == "Pile G-H-F-D-B"
  stack_slices(tab, mature, [0, 1])
  tab.click("Hint")
  expect stack_letters(tab) == "EIDF" and advice(tab) == "Slice D goes on slice I, like this."
  expect on_grass(tab) == ["Slice A", "Slice B", "Slice C", "", "", "", "Pile G-H", "", ""]
  for stack in ["EIDFA", "EIDFAHG", "EIDFAHGB", "EIDFAHGBC"] {
    tab.click("Hint")
    expect stack_letters(tab) == stack
  }

  expect prize(tab) == "Bronze in 0:00"
}

fn marked_piles(tab: BrowserTab) -> Int { tab.count(css(".grass .fault")) }

// Stacks B, D and A of Mild No. 7, with D and A together a notch out.
fn stack_a_notch_out(tab: BrowserTab) {
  stack_slices(tab, mild, [2])
  for slice in [3, 4] {
    pick_and_align(tab, mild, slice)
    for button in ["Turn right", "Stack it"] { tab.click(button) }
  }
}

test "once the lamp has shown a wrong join, a pile that has one is marked" {
  set_time_limit(2m)
  tab = open_cheese(mild)
  stack_slices(tab, mild, [0, 1])
  stack_a_notch_out(tab)
  expect heading(tab) == "1 join is wrong"
  for button in ["Slice B", "Set aside"] { tab.click(button) }
  expect tab.count(css(".night")) == 0 and heading(tab) == "Slice C is on top"

  // The other pile is right, and has no mark.
  tab.click("Set aside")
  expect tab.count(css("[aria-label='Pile B-D-A'] .fault")) == 1 and marked_piles(tab) == 1
  expect tab.attribute("Pile B-D-A", "aria-describedby") == tab.attribute(css(".fault"), "id")

  for button in ["Pile E-C", "Stack it", "Pile B-D-A", "Stack it"] { tab.click(button) }
  expect heading(tab) == "1 join is wrong"
  for button in ["Mend it", "Turn left", "Done"] { tab.click(button) }
  expect prize(tab) == "Silver in 0:00"
}

test "until then a wrong pile has no mark, even with no slice left loose, and costs no gold" {
  set_time_limit(2m)
  tab = open_cheese(mild)
  stack_a_notch_out(tab)
  tab.click("Set aside")
  expect on_grass(tab)[0] == "Pile B-D-A" and marked_piles(tab) == 0
  expect tab.attribute("Pile B-D-A", "aria-describedby") is none

  stack_slices(tab, mild, [0, 1])
  tab.click("Set aside")
  tab.reload()
  expect tab.count(css(".night")) == 0 and marked_piles(tab) == 0
  for button in ["Pile B-D-A", "Stack it", "Slice D", "Turn left", "Done", "Set aside"] {
    tab.click(button)
  }

  for button in ["Pile E-C", "Stack it", "Pile B-D-A", "Stack it"] { tab.click(button) }
  expect prize(tab) == "Gold in 0:00"
}

test "picking up a pile counts on the clock, and a cheese that has won can be set aside" {
  set_time_limit(2m)
  tab = open_cheese(mild)
  stack_slices(tab, mild, [0, 1, 2, 3])
  tab.click("Set aside")
  wait(30s)
  tab.click("Pile E-C-B-D")
  wait(20s)

  // It's in hand already, so this is no pick-up.
  tab.click("Pile E-C-B-D")
  tab.reload()
  for button in ["Pile E-C-B-D", "Stack it"] { tab.click(button) }
  stack_slices(tab, mild, [4])
  expect prize(tab) == "Gold in 0:30"

  tab.click("Set aside")
  expect tab.count(css(".night")) == 0 and on_grass(tab) == ["Pile E-C-B-D-A", "", "", "", ""]
  tab.press("down")
  expect heading(tab) == "Pile E-C-B-D-A on the board"
  tab.click("Put the Cheese Back")
  expect tab.texts(css(".note")) == ["Gold in 0:30"] and tab.count(css(".half-done")) == 0
}
