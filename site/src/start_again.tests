// Start again, as it's played. Mild No. 7 is E, C, B, D, A from the bottom up, and Mature No. 7 is
// E, I, D, F, A, H, G, B, C.
import random
import test_tabs { BrowserTab, TestColor, css, wait }
import ./helpers {
  album_of, color_in, expect_holes, game_with_stack, grass_units, heading, is_pale_yellow,
  letter_of, mature, mild, on_grass, open_cheese, open_game, open_page, picture_on_grass, prize,
  saved_album, scattered_holes, stack_letters, stack_slices, store_more, vintage,
}
import ./rules/game { Game }
import ./rules/level { Label }

with test_tabs

fn color_on_grass(tab: BrowserTab, letter: Str, x: F64, y: F64) -> TestColor {
  color_in(tab, picture_on_grass("Slice {letter}"), grass_units, x, y)
}

test "Start again is enabled only while some slice doesn't lie as it first did" {
  set_time_limit(2m)
  tab = open_cheese(mild)
  expect tab.is_disabled("Start again")
  tab.click("Slice C")
  expect tab.is_disabled("Start again")
  tab.click("Turn right")
  expect tab.is_enabled("Start again")
  tab.click("Turn left")
  expect tab.is_disabled("Start again")

  // This cheese's wax is red, and its inside is yellow.
  wax = color_on_grass(tab, "A", 0.0, 700.0)
  expect wax.g < 100
  for button in ["Slice A", "Flip", "Put back"] { tab.click(button) }
  expect is_pale_yellow(color_on_grass(tab, "A", 0.0, 700.0))
  tab.click("Start again")
  expect color_on_grass(tab, "A", 0.0, 700.0) == wax and tab.is_disabled("Start again")
}

// D, F and A are in a pile, E and I are stacked, and G is in hand and flipped.
fn open_in_a_muddle() -> BrowserTab {
  tab = open_cheese(mature)
  stack_slices(tab, mature, [2, 3, 4])
  tab.click("Set aside")
  stack_slices(tab, mature, [0, 1])
  for button in ["Slice G", "Flip"] { tab.click(button) }
  tab
}

fn expect_all_loose(tab: BrowserTab) {
  expect tab.is_visible("0 of 9") and heading(tab) == "Pick up a slice"
  expect on_grass(tab) == "A B C D E F G H I".split(' ').list().map(letter => "Slice {letter}")
}

test "Start again scatters the stack, the piles and what's in hand, with their holes as at first" {
  set_time_limit(3m)
  tab = open_in_a_muddle()
  tab.click("Start again")
  expect_all_loose(tab)
  expect tab.address() == "/?cheese=mature-7"
  for slice in 0..9 {
    picture = picture_on_grass("Slice {letter_of(mature, slice)}")
    expect_holes(tab, picture, grass_units, scattered_holes(mature, slice))
  }
}

test "one Undo brings back the stack, the piles and what was in hand, and Redo scatters them" {
  set_time_limit(2m)
  tab = open_in_a_muddle()
  before = saved_album(tab)
  for button in ["Start again", "Undo"] { tab.click(button) }
  expect stack_letters(tab) == "EI" and on_grass(tab)[0] == "Pile D-F-A"
  expect heading(tab) == "Slice G over slice I" and saved_album(tab) == before
  tab.click("Redo")
  expect_all_loose(tab)
  expect tab.is_disabled("Start again")
}

test "the keys still play once Start again has been pressed, and so disabled" {
  set_time_limit(2m)
  tab = open_cheese(mild)
  for button in ["Slice B", "Stack it"] { tab.click(button) }

  // A real pointer moves the test to Chromium, which sends no keys to a disabled button.
  expect tab.bounding_box("Start again").width > 20.0
  tab.point_at("Start again", 10.0, 10.0)
  tab.pointer_down()
  tab.pointer_up()
  expect stack_letters(tab) == ""
  tab.press("ctrl+z")
  expect stack_letters(tab) == "B"
}

test "a second tab follows the fresh start, and it survives a reload" {
  set_time_limit(2m)
  first = open_cheese(mild)
  stack_slices(first, mild, [0, 1, 2])
  second = open_cheese(mild)
  expect second.is_visible("3 of 5")
  first.click("Start again")
  wait(200ms)
  for tab in [first, second] {
    expect tab.is_visible("0 of 5") and tab.is_visible("Mild No. 7")
  }

  for tab in [first, second] {
    tab.reload()
    expect tab.is_visible("0 of 5") and tab.is_visible("Mild No. 7")
  }
}

test "the first screen treats a fresh start like any game with nothing stacked" {
  set_time_limit(2m)
  tab = open_cheese(vintage)
  for button in ["Slice H", "Stack it", "Slice K", "Stack it"] { tab.click(button) }
  tab.visit("/?cheese=vintage-8")
  for button in ["Slice A", "Stack it", "Put the Cheese Back"] { tab.click(button) }
  other = saved_album(tab).game(Label { level: :vintage, batch: 8 }) else panic("it wasn't saved")
  for button in ["Vintage No. 7, 2 of 12 stacked", "Start again", "Put the Cheese Back"] {
    tab.click(button)
  }

  expect tab.texts(css(".note")) == ["Carry on: 0 stacked"]
  expect tab.texts(css(".half-done li")) == ["Vintage No. 8, 1 of 12 stacked"]
  expect saved_album(tab).game(other.label) == other
}

test "a cheese that's started again can still win gold" {
  set_time_limit(2m)
  tab = open_cheese(mild)
  stack_slices(tab, mild, [0, 1, 2, 3])
  tab.click("Start again")
  stack_slices(tab, mild, [0, 1, 2, 3, 4])
  expect prize(tab) == "Gold in 0:00"
}

test "Start again is there under the lamp, and forgets no wrong join, hint or rosette" {
  set_time_limit(3m)
  wrong = game_with_stack(mild, [1, 0, 2, 3, 4]).judged()
  won = game_with_stack(mild, [0, 1, 2, 3, 4]).judged()
  var hinted = Game(mild)
  _ = hinted.take_hint()
  (game, expected) =
    each((wrong, "Silver in 0:09"), (hinted, "Bronze in 0:09"), (won, "Gold in 0:00"))

  tab = open_game(game)
  wait(4s)
  tab.click("Start again")
  expect heading(tab) == "Pick up a slice"
  wait(5s)
  stack_slices(tab, mild, [0, 1, 2, 3, 4])
  expect prize(tab) == expected
}

test "from any muddle, Start again gives the first scatter and one Undo gives the muddle back" {
  set_time_limit(3m)
  keys = ["down", "down", "up", "s", "s", "s", "left", "f", "b", "a", "o", "h", "ctrl+z"]
  var draw = random.new(7)
  tab = open_cheese(mild)
  for key in ["down", "left"] { tab.press(key) }
  for _ in 0..40 {
    for _ in 0..3 { tab.press(keys[draw.below(keys.size)]) }
    before = (saved_album(tab), heading(tab))
    is_scattered = before.0.game(mild)?.arrangement == Game(mild).arrangement
    expect tab.is_disabled("Start again") == is_scattered
    if is_scattered { continue }

    tab.click("Start again")
    expect saved_album(tab).game(mild)?.arrangement == Game(mild).arrangement
    expect heading(tab) == "Pick up a slice"
    tab.click("Undo")
    expect (saved_album(tab), heading(tab)) == before
  }
}

test "Start again loses no save that it hasn't heard of, of this cheese or of another" {
  theirs = game_with_stack(each(mild, mature), [2, 3, 4])
  tab = open_cheese(mild)
  for key in ["down", "s"] { tab.press(key) }
  store_more(tab, [theirs], is_heard: false)
  tab.click("Start again")
  expect saved_album(tab).game(theirs.label) == theirs
  expect stack_letters(tab) == if theirs.label == mild { "ABC" } else { "" }
  expect tab.is_disabled("Undo") == (theirs.label == mild)
}

// Mild No. 7 is the oldest of 24 games, and so the next to be dropped.
fn open_oldest_of_full_album() -> BrowserTab {
  full = List.filled_by(24, at => game_with_stack(Label { level: :mild, batch: 7 + at }, [0, 1]))
  open_page("/?cheese=mild-7", album: album_of(full))
}

test "in a full album, a fresh start is saved and changes no other game" {
  tab = open_oldest_of_full_album()
  others = saved_album(tab).games[..23].list()
  tab.click("Start again")
  expect saved_album(tab).games == [Game(mild)] + others
}

test "a fresh start pushes no game out of a full album that has dropped its own" {
  tab = open_oldest_of_full_album()
  newer = store_more(tab, [game_with_stack(mature, [0])], is_heard: each(true, false))
  tab.click("Start again")
  expect tab.is_visible("0 of 5") and saved_album(tab) == newer
  tab.reload()
  expect tab.is_visible("0 of 5") and tab.is_disabled("Start again")
}
