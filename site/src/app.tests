import test_tabs { css, open_tab }

with test_tabs

test "each slice of the cheese in the address is on the grass" {
  tab = open_tab("/?cheese=nutty-3")
  expect tab.texts(css(".grass .letter")) == ["A", "B", "C", "D", "E", "F", "G"]
}
