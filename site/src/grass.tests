import test_tabs { css, wait }
import ./helpers {
  expect_holes, expected_holes, grass_units, letter_of, mild, open_cheese, picture_on_grass,
  scattered_holes, stack_slices,
}

with test_tabs

test "a slice shows the cross sections of the bubbles at its upper cut, at their true sizes" {
  tab = open_cheese(mild)
  for slice in 1..=3 {
    picture = picture_on_grass("Slice {letter_of(mild, slice)}")
    expect_holes(tab, picture, grass_units, scattered_holes(mild, slice))
  }
}

test "a pile shows its top slice's holes, and is drawn thick, with its count" {
  tab = open_cheese(mild)
  stack_slices(tab, mild, [1, 0, 2])
  tab.click("Set aside")
  wait(1s)
  expect_holes(tab, picture_on_grass("Pile C-E-B"), grass_units, expected_holes(mild, 3))
  expect tab.texts(css(".grass .thick")) == ["×3"]
  expect tab.texts(css(".grass .letter")) == ["A", "D"]
}

test "a slice leaves the grass when it's stacked, and the others stay where they are" {
  tab = open_cheese(mild)
  place = tab.bounding_box("Slice E")
  tab.click("Slice B")
  tab.click("Stack it")
  wait(1s)
  expect tab.texts(css(".grass .letter")) == ["A", "C", "D", "E"]
  expect tab.bounding_box("Slice E") == place
}
