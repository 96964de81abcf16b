import test_tabs { css }
import ./helpers { heading, laptop, mild, on_grass, open_cheese, stack_slices, vintage }
import ./rules/level { Label }

with test_tabs

test "On to Nutty carries on the Nutty that was left half done" {
  set_time_limit(2m)
  tab = open_cheese(Label { level: :nutty, batch: 3 }, on: laptop)
  for button in ["Slice A", "Stack it"] { tab.click(button) }
  tab.visit("/?cheese=mild-7")
  stack_slices(tab, mild, [0, 1, 2, 3, 4])
  tab.click("On to Nutty")
  expect tab.is_visible("Nutty No. 3") and heading(tab) == "Slice A is on top"
}

test "a Vintage has no harder cheese to go on to, and Another Vintage is a new one" {
  set_time_limit(2m)
  tab = open_cheese(vintage, on: laptop)
  for _ in 0..12 { tab.click("Hint") }
  expect tab.texts(css(".prize button")) == ["Another Vintage", "Copy a link to this one"]
  tab.click("Another Vintage")
  title = tab.texts(css(".label")).join("")
  expect title.starts_with("Vintage No. ") and title != "Vintage No. 7"
  expect on_grass(tab) == "A B C D E F G H I J K L".split(' ').list().map(it => "Slice {it}")
  expect heading(tab) == "Pick up a slice"
}
