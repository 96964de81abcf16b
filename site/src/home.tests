import json
import random
import test_tabs { BrowserTab, css, open_blank_tab, open_tab, wait }
import ./helpers { color_in, game_with_stack, mild, open_cheese, stack_letters, stack_slices }
import ./rules/album { Album }
import ./rules/piece { SliceId }

with test_tabs

// Whether the grass at the foot of the hill is covered where one of the slices lands.
fn has_landed(tab: BrowserTab) -> Bool {
  color = color_in(tab, css(".hill"), 1600.0, 315.0, 268.0)
  color.r > color.g
}

test "the slices end up on the grass, and a click plays the accident again" {
  tab = open_tab("/")
  tab.set_frame_rate(5)
  expect not has_landed(tab)
  wait(5s)
  expect has_landed(tab)
  tab.click(css(".hill"))
  expect not has_landed(tab)
}

test "for someone who wants less motion, they're there from the start" {
  tab = open_blank_tab()
  tab.set_reduced_motion(true)
  tab.visit("/")
  expect has_landed(tab)
}

fn listed(tab: BrowserTab) -> List<Text> { tab.texts(css(".half-done button")) }

test "half-done cheeses that their card doesn't offer are listed, the latest first" {
  set_time_limit(2m)
  tab = open_cheese(mild)
  stack_slices(tab, mild, [0, 1, 2, 3, 4])
  tab.click("Put the Cheese Back")
  expect tab.count(css(".half-done")) == 0

  for (batch, keys) in [(7, "sss"), (8, "s"), (10, "f"), (9, "ss")] {
    tab.visit("/?cheese=vintage-{batch}")
    for key in keys.chars {
      tab.press("down")
      tab.press("{key}")
    }
  }

  tab.click("Put the Cheese Back")
  expect tab.texts(css("#about-vintage .note")) == ["Carry on: 2 stacked"]
  expect listed(tab) == ["Vintage No. 8, 1 of 12 stacked", "Vintage No. 7, 3 of 12 stacked"]
  expect tab.count(css(".half-done")) == 1
  tab.click("Vintage No. 7, 3 of 12 stacked")
  expect tab.is_visible("Vintage No. 7") and stack_letters(tab) == "CBA"
}

// A full album, whose games are untouched, begun, stacked wrongly or won.
fn drawn_album(seed: Int) -> Album {
  var draw = random.new(seed), album = Album {}
  for batch in 976..=999 {
    level = Level.all[draw.below(Level.all.size)]
    whole = List.filled_by(level.slice_count, slice => SliceId(slice))
    stacks: List<List<SliceId>> = [[], [1], whole.reversed(), whole]
    album.keep(game_with_stack(Label { level, batch }, stacks[draw.below(stacks.size)]).judged())
  }

  album
}

test "each game with a slice stacked and no rosette is reached by just one button" {
  set_time_limit(3m)
  album = drawn_album(each(1, 2))
  tab = open_blank_tab()
  tab.set_reduced_motion(true)
  tab.set_frame_rate(5)
  tab.resize(320, 700)
  tab.store(:local, "album", json.encode(album))
  tab.visit("/")
  expect not tab.overflows_horizontally(css("html"))

  var reached = List<Text>()
  for button in Level.all.map(level => "Play {level.title}") + listed(tab) {
    tab.click(button)
    if stack_letters(tab) != "" { reached.push(tab.address()) }
    tab.back()
  }

  half_done = album.games.filter(game => game.rosette is none and game.arrangement.stacked.size > 0)
  expect reached.sorted() == half_done.map(game => "/?cheese={game.label.code()}").sorted()
}
