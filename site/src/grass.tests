import test_tabs { css, wait }
import ./helpers { color_in, expected_holes, find_slice, mild, open_cheese, stack_slices }

with test_tabs

test "a slice shows the cross sections of the bubbles at its upper cut, at their true sizes" {
  tab = open_cheese(mild)
  for slice in 1..=3 {
    (piece, letter) = find_slice(mild, slice)
    canvas = css("[aria-label='Slice {letter}'] canvas")
    cut = if piece.is_flipped { slice } else { slice + 1 }
    for hole in expected_holes(mild, cut, turn: piece.turn, is_mirrored: piece.is_flipped) {
      // The cheese is pale yellow, and a hole is brown.
      expect color_in(tab, canvas, 2100.0, hole.x + hole.radius - 18.0, hole.y).g < 170
      expect color_in(tab, canvas, 2100.0, hole.x + hole.radius + 18.0, hole.y).g > 190
    }
  }
}

test "a pile shows its top slice's holes, and is drawn thick, with its count" {
  tab = open_cheese(mild)
  stack_slices(tab, mild, [1, 0, 2])
  tab.click("Set aside")
  wait(1s)
  for hole in expected_holes(mild, 3) {
    canvas = css("[aria-label='Pile C-E-B'] canvas")
    expect color_in(tab, canvas, 2100.0, hole.x + hole.radius - 18.0, hole.y).g < 170
    expect color_in(tab, canvas, 2100.0, hole.x + hole.radius + 18.0, hole.y).g > 190
  }

  expect tab.texts(css(".grass .thick")) == ["×3"]
  expect tab.texts(css(".grass .letter")) == ["A", "D"]
}

test "a slice leaves the grass when it's stacked, and the others stay where they are" {
  tab = open_cheese(mild)
  place = tab.bounding_box("Slice E")
  tab.click("Slice B")
  tab.click("Stack it")
  wait(1s)
  expect tab.texts(css(".grass .letter")) == ["A", "C", "D", "E"]
  expect tab.bounding_box("Slice E") == place
}
