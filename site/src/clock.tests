import test_tabs { BrowserTab, css, wait }
import ./helpers { mild, open_cheese, stack_slices }

with test_tabs

// Stacks Mild No. 7 rightly, taking no time, and gives the prize's heading.
fn solve(tab: BrowserTab) -> Text {
  stack_slices(tab, mild, [0, 1, 2, 3, 4])
  tab.texts(css(".prize h2")).join("")
}

test "five minutes of comparing slices count as five, and leave nothing to undo" {
  set_time_limit(2m)
  tab = open_cheese(mild)
  for letter in "ABCDEABCDE".chars {
    wait(30s)
    tab.click("Slice {letter}")
  }

  expect tab.is_disabled("Undo")
  expect solve(tab) == "Gold in 5:00"
}

test "a long pause counts as two minutes, and a pick-up after the win counts as none" {
  set_time_limit(2m)
  tab = open_cheese(mild)
  wait(40s)
  tab.click("Slice A")
  wait(10m)
  tab.click("Slice B")
  wait(20s)
  expect solve(tab) == "Gold in 3:00"

  later = open_cheese(mild)
  wait(1m)
  for button in ["Slice C", "Put the Cheese Back"] { later.click(button) }
  expect later.texts(css(".note")) == ["Gold in 3:00"]
}

test "a reload keeps the time up to the last pick-up, and drops the rest" {
  tab = open_cheese(mild)
  wait(50s)
  tab.click("Slice A")
  wait(30s)
  tab.reload()
  wait(10s)
  expect solve(tab) == "Gold in 1:00"
}

test "the time that one tab has counted isn't counted again by another" {
  set_time_limit(2m)
  (first, second) = (open_cheese(mild), open_cheese(mild))
  wait(60s)
  first.click("Slice A")
  wait(10s)
  second.click("Slice B")
  expect solve(second) == "Gold in 1:10"
}
