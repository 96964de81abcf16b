import test_tabs { BrowserTab, css, open_blank_tab, open_tab, wait }
import ./helpers { color_in, mild, open_cheese, stack_letters, stack_slices }

with test_tabs

// Whether the grass at the foot of the hill is covered where one of the slices lands.
fn has_landed(tab: BrowserTab) -> Bool {
  color = color_in(tab, css(".hill"), 1600.0, 315.0, 268.0)
  color.r > color.g
}

test "the slices end up on the grass, and a click plays the accident again" {
  tab = open_tab("/")
  tab.set_frame_rate(5)
  expect not has_landed(tab)
  wait(5s)
  expect has_landed(tab)
  tab.click(css(".hill"))
  expect not has_landed(tab)
}

test "for someone who wants less motion, they're there from the start" {
  tab = open_blank_tab()
  tab.set_reduced_motion(true)
  tab.visit("/")
  expect has_landed(tab)
}

fn listed(tab: BrowserTab) -> List<Text> { tab.texts(css(".half-done button")) }

test "half-done cheeses that their card doesn't offer are listed, the latest first" {
  set_time_limit(2m)
  tab = open_cheese(mild)
  stack_slices(tab, mild, [0, 1, 2, 3, 4])
  tab.click("Put the Cheese Back")
  expect tab.count(css(".half-done")) == 0

  for (batch, keys) in [(7, "sss"), (8, "s"), (10, "f"), (9, "ss")] {
    tab.visit("/?cheese=vintage-{batch}")
    for key in keys.chars {
      tab.press("down")
      tab.press("{key}")
    }
  }

  tab.click("Put the Cheese Back")
  expect tab.texts(css("#about-vintage .note")) == ["Carry on: 2 stacked"]
  expect listed(tab) == ["Vintage No. 8, 1 of 12 stacked", "Vintage No. 7, 3 of 12 stacked"]
  expect tab.count(css(".half-done")) == 1
  tab.click("Vintage No. 7, 3 of 12 stacked")
  expect tab.is_visible("Vintage No. 7") and stack_letters(tab) == "CBA"
}
