import random
import test_tabs { BrowserTab, css, wait }
import ./helpers {
  Device, color_in, game_with_stack, mild, on_grass, open_cheese, open_page, saved_album,
  stack_letters, stack_slices, store_more, vintage,
}
import ./rules/album { Album }
import ./rules/level { Batch }
import ./rules/piece { SliceId }

with test_tabs

// Whether the grass at the foot of the hill is covered where one of the slices lands.
fn has_landed(tab: BrowserTab) -> Bool {
  color = color_in(tab, css(".hill"), 1600.0, 315.0, 268.0)
  color.r > color.g
}

test "the slices end up on the grass, and a click plays the accident again" {
  tab = open_page("/")
  expect not has_landed(tab)
  wait(5s)
  expect has_landed(tab)
  tab.click(css(".hill"))
  expect not has_landed(tab)
}

test "for someone who wants less motion, they're there from the start" {
  tab = open_page("/", on: Device { is_still: true })
  expect has_landed(tab)
}

fn listed(tab: BrowserTab) -> List<Text> { tab.texts(css(".half-done button")) }

test "half-done cheeses that their card doesn't offer are listed, the latest first" {
  set_time_limit(2m)
  tab = open_cheese(mild)
  stack_slices(tab, mild, [0, 1, 2, 3, 4])
  tab.click("Put the Cheese Back")
  expect tab.count(css(".half-done")) == 0

  for (batch, keys) in [(7, "sss"), (8, "s"), (10, "f"), (9, "ss")] {
    tab.visit("/?cheese=vintage-{batch}")
    for key in keys.chars {
      tab.press("down")
      tab.press("{key}")
    }
  }

  tab.click("Put the Cheese Back")
  expect tab.texts(css("#about-vintage .note")) == ["Carry on: 2 stacked"]
  expect listed(tab) == ["Vintage No. 8, 1 of 12 stacked", "Vintage No. 7, 3 of 12 stacked"]
  expect tab.count(css(".half-done")) == 1
  tab.click("Vintage No. 7, 3 of 12 stacked")
  expect tab.is_visible("Vintage No. 7") and stack_letters(tab) == "ABC"
}

test "a game with a pile is half done, opens as it was left, and is followed by a second tab" {
  set_time_limit(2m)
  tab = open_cheese(vintage)
  for letter in "HKDL".chars {
    for button in ["Slice {letter}", "Stack it"] { tab.click(button) }
  }

  for button in ["Set aside", "Slice I", "Stack it", "Put the Cheese Back"] { tab.click(button) }
  expect tab.texts(css("#about-vintage .note")) == ["Carry on: 1 stacked, 4 in piles"]
  for button in ["Play Vintage", "Slice I", "Take off"] { tab.click(button) }
  left = saved_album(tab).game(vintage)?.arrangement
  tab.visit("/?cheese=vintage-8")
  for button in ["Slice A", "Stack it", "Put the Cheese Back"] { tab.click(button) }
  expect tab.texts(css("#about-vintage .note")) == ["Carry on: 1 stacked"]
  expect listed(tab) == ["Vintage No. 7, 0 of 12 stacked, 4 in piles"]

  second = open_cheese(vintage)
  for button in [listed(tab)[0], "Pile H-K-D-L"] { tab.click(button) }
  expect saved_album(tab).game(vintage)?.arrangement == left
  expect on_grass(second)[3] == "Pile H-K-D-L"
  tab.click("Flip")
  wait(200ms)
  expect on_grass(second)[3] == "Pile L-D-K-H"
}

test "the slices of every pile are counted, and the longest line fits a small phone" {
  var album = Album {}
  for batch in [999, 998] {
    var game =
      game_with_stack(Label { level: :vintage, batch }, List.filled_by(12, at => SliceId(at)))
    var arrangement = copy game.arrangement
    for place in [9, 8, 1] { arrangement.set_aside(place) }
    game.rearrange(arrangement)
    album.keep(game)
  }

  tab = open_page("/", on: Device { is_still: true }, album: album)
  expect tab.texts(css("#about-vintage .note")) == ["Carry on: 1 stacked, 10 in piles"]
  expect listed(tab) == ["Vintage No. 999, 1 of 12 stacked, 10 in piles"]
  for width in [320, 560, 1280] {
    tab.resize(width, 700)
    for part in ["html", ".half-done button", "[aria-label='Play Vintage']"] {
      expect not tab.overflows_horizontally(css(part))
    }
  }
}

// A full album, whose games are untouched, half done, stacked wrongly or won.
fn drawn_album(seed: Int) -> Album {
  var draw = random.new(seed), album = Album {}
  for batch in 976..=999 {
    level = Level.all[draw.below(Level.all.size)]
    whole = List.filled_by(level.slice_count, slice => SliceId(slice))
    stacks: List<List<SliceId>> = [[], [1], whole.reversed(), whole]
    album.keep(game_with_stack(Label { level, batch }, stacks[draw.below(stacks.size)]).judged())
  }

  album
}

test "each game with a slice stacked and no rosette is reached by just one button" {
  set_time_limit(3m)
  album = drawn_album(each(1, 2))
  tab = open_page("/", on: Device { width: 320, height: 700, is_still: true }, album: album)
  expect not tab.overflows_horizontally(css("html"))

  var reached = List<Text>()
  for button in Level.all.map(level => "Play {level.title}") + listed(tab) {
    tab.click(button)
    if stack_letters(tab) != "" { reached.push(tab.address()) }
    tab.back()
  }

  half_done = album.games.filter(game => game.rosette is none and game.arrangement.stacked.size > 0)
  expect reached.sorted() == half_done.map(game => "/?cheese={game.label.code()}").sorted()
}

fn play_in(tab: BrowserTab, code: Str, keys: [Str]) {
  tab.visit("/?cheese={code}")
  for key in keys { tab.press(key) }
}

// Saves these games as another tab would, which is far quicker than playing each of them.
fn play_elsewhere(tab: BrowserTab, level: Level, batches: [Batch], stack: [SliceId]) {
  store_more(tab, batches.map(batch => game_with_stack(Label { level, batch }, stack)))
}

fn saved_batches(tab: BrowserTab) -> List<Batch> {
  saved_album(tab).games.map(game => game.label.batch).sorted()
}

fn numbered(first: Batch, last: Batch) -> List<Batch> {
  List.filled_by(last + 1 - first, at => Batch(first + at))
}

test "only looking at 24 other cheeses doesn't drop a nearly finished one" {
  set_time_limit(2m)
  tab = open_cheese(vintage)
  for _ in 0..11 {
    for key in ["down", "s"] { tab.press(key) }
  }

  play_in(tab, "vintage-101", ["down"])
  play_elsewhere(tab, :vintage, numbered(102, 123), [])
  play_in(tab, "vintage-124", ["down"])
  expect saved_batches(tab) == numbered(7, 7) + numbered(102, 124)
  tab.click("Put the Cheese Back")
  expect tab.texts(css("#about-vintage .note")) == ["Carry on: 0 stacked"]
  expect listed(tab) == ["Vintage No. 7, 11 of 12 stacked"]
}

test "a game that has won is dropped before a half-done one, which goes as a last resort" {
  set_time_limit(2m)
  tab = open_cheese(mild)
  play_in(tab, "mild-100", ["down", "s"])
  tab.visit("/?cheese=mild-7")
  stack_slices(tab, mild, [0, 1, 2, 3, 4])
  play_elsewhere(tab, :mild, numbered(101, 122), [0])
  play_in(tab, "mild-123", ["down", "s"])
  expect saved_batches(tab) == numbered(100, 123)
  expect saved_album(tab).best(:mild)?.rosette == :gold
  play_in(tab, "mild-124", ["down"])
  expect saved_batches(tab) == numbered(101, 124)
}
