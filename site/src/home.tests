import test_tabs { BrowserTab, css, open_blank_tab, open_tab, wait }
import ./helpers { color_in }

with test_tabs

// Whether the grass at the foot of the hill is covered where one of the slices lands.
fn has_landed(tab: BrowserTab) -> Bool {
  color = color_in(tab, css(".hill"), 1600.0, 315.0, 268.0)
  color.r > color.g
}

test "the slices end up on the grass, and a click plays the accident again" {
  tab = open_tab("/")
  tab.set_frame_rate(5)
  expect not has_landed(tab)
  wait(5s)
  expect has_landed(tab)
  tab.click(css(".hill"))
  expect not has_landed(tab)
}

test "for someone who wants less motion, they're there from the start" {
  tab = open_blank_tab()
  tab.set_reduced_motion(true)
  tab.visit("/")
  expect has_landed(tab)
}
