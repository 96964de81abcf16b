import random
import test_tabs { BrowserTab, css, wait }
import ./helpers {
  board, game_with_stack, mature, mild, open_cheese, open_game, prize, saved_album, stack_slices,
  store_only,
}
import ./rules/game { Game }

with test_tabs

// Stacks Mild No. 7 rightly, taking no time, and gives the prize's heading.
fn solve(tab: BrowserTab) -> Text {
  stack_slices(tab, mild, [0, 1, 2, 3, 4])
  prize(tab)
}

test "five minutes of comparing slices count as five, and leave nothing to undo" {
  set_time_limit(2m)
  tab = open_cheese(mild)
  for letter in "ABCDEABCDE".chars {
    wait(30s)
    tab.click("Slice {letter}")
  }

  expect tab.is_disabled("Undo")
  expect solve(tab) == "Gold in 5:00"
}

test "a long pause counts as two minutes, and a pick-up after the win counts as none" {
  set_time_limit(2m)
  tab = open_cheese(mild)
  wait(40s)
  tab.click("Slice A")
  wait(10m)
  tab.click("Slice B")
  wait(20s)
  expect solve(tab) == "Gold in 3:00"

  later = open_cheese(mild)
  wait(1m)
  for button in ["Slice C", "Put the Cheese Back"] { later.click(button) }
  expect later.texts(css(".note")) == ["Gold in 3:00"]
}

test "a reload keeps the time up to the last pick-up, and drops the rest" {
  tab = open_cheese(mild)
  wait(50s)
  tab.click("Slice A")
  wait(30s)
  tab.reload()
  wait(10s)
  expect solve(tab) == "Gold in 1:00"
}

test "the time that one tab has counted isn't counted again by another" {
  set_time_limit(2m)
  (first, second) = (open_cheese(mild), open_cheese(mild))
  wait(60s)
  first.click("Slice A")
  wait(10s)
  second.click("Slice B")
  expect solve(second) == "Gold in 1:10"
}

// A and B are stacked, so there's something to pick up in every way.
fn two_stacked() -> Game { game_with_stack(mild, [0, 1]) }

fn saved_ms(tab: BrowserTab) -> Int? { Int(try saved_album(tab).game(mild)?.played_ms) }

type Deed =
  | pick_from_grass
  | pick_from_stack
  | pick_by_key
  | press_board
  | flip
  | let_go
  | reload
  | leave_and_return

// Returns whether a slice was picked up or moved.
fn perform(tab: BrowserTab, deed: Deed) -> Bool {
  was_holding = tab.is_enabled("Flip")
  match deed {
    :pick_from_grass => tab.click(one_not_in_hand(tab, "Slice C", "Slice D"))
    :pick_from_stack => tab.click(one_not_in_hand(tab, "Slice A", "Slice B"))
    :pick_by_key => tab.press("down")
    :press_board => tab.click(board)
    :flip => tab.press("f")
    :let_go => tab.press(if tab.is_visible("Done") { "s" } else { "b" })
    :reload => tab.reload()
    :leave_and_return => for button in ["Put the Cheese Back", "Play Mild"] { tab.click(button) }
  }

  match deed {
    :pick_from_grass | :pick_from_stack | :pick_by_key => true
    :press_board => not was_holding
    :flip | :let_go => was_holding
    :reload | :leave_and_return => false
  }
}

fn one_not_in_hand(tab: BrowserTab, first: Str, second: Str) -> Text {
  if tab.attribute(first, "aria-pressed") == "true" { second } else { first }
}

data Step { pause: u8, is_in_last_tab: Bool, deed: Deed }

// The tabs have just been opened, and each pause is in units of `unit_ms`.
fn expect_one_clock(tabs: [BrowserTab], unit_ms: Int, steps: [Step]) {
  var now = 0, last_touch = 0, opened = List.filled(tabs.size, 0), played = 0
  for step in steps {
    pause_ms = (1 + Int(step.pause)) * unit_ms
    wait(Duration.from_ms(pause_ms))
    now += pause_ms
    at = if step.is_in_last_tab { tabs.size - 1 } else { 0 }
    if perform(tabs[at], step.deed) {
      played += min(now - max(last_touch, opened[at]), 120_000)
      last_touch = now
    }

    if step.deed is :reload | :leave_and_return { opened[at] = now }
    expect saved_ms(tabs[at]) == played
  }
}

// One long run costs far less than the many short ones that a test's parameters would get.
fn drawn_steps() -> List<Step> {
  var draw = random.new(7)
  List.filled_by(50, _ => Step {
    pause: u8(draw.below(256)),
    is_in_last_tab: draw.below(2) == 1,
    deed: Deed.all[draw.below(Deed.all.size)],
  })
}

test "whatever is done, the time between pick-ups and moves is saved, but not a break" {
  set_time_limit(3m)
  expect_one_clock([open_game(two_stacked())], 1000, drawn_steps())
}

// These pauses are short, since a long wait is slow while two tabs are open.
test "whatever is done in two tabs, the time between pick-ups and moves is saved once" {
  set_time_limit(3m)
  expect_one_clock([open_game(two_stacked()), open_cheese(mild)], 2, drawn_steps())
}

test "each deed in one tab is timed rightly, and so is the next one in the other" {
  set_time_limit(3m)
  steps = Deed.all.flat_map(deed => [
    Step { pause: 2, is_in_last_tab: false, deed },
    Step { pause: 4, is_in_last_tab: true, deed: :pick_by_key },
  ])

  expect_one_clock([open_game(two_stacked()), open_cheese(mild)], 100, steps)
}

// Another tab picks up a slice after a minute, and ten seconds later this one still hasn't heard.
test "a pick-up that a tab missed isn't counted again, and costs it neither its move nor its Undo" {
  set_time_limit(2m)
  for key in ["down", "left", "s", "h", "ctrl+z"] {
    tab = open_game(two_stacked())
    for earlier_key in ["down", "f"] { tab.press(earlier_key) }
    var theirs = saved_album(tab).game(mild) else panic("it wasn't saved")
    theirs.pass_time(60_000)
    wait(70s)
    store_only(tab, theirs, is_heard: false)
    tab.press(key)
    expect saved_ms(tab) == 60_000
    expect (saved_album(tab).game(mild)?.arrangement == theirs.arrangement) == (key == "down")
    expect tab.is_enabled("Undo") == (key != "ctrl+z")
    tab.close()
  }
}

test "setting aside counts on the clock, and so does each thing that's done with a pile" {
  set_time_limit(2m)
  tab = open_game(two_stacked())
  for at, key in ["a", "down", "left", "f", "b", "down", "s", "a"] {
    wait(1s)
    tab.press(key)
    expect saved_ms(tab) == 1000 * (at + 1)
  }

  // There's no stack left to set aside.
  wait(1s)
  tab.press("a")
  expect saved_ms(tab) == 8000
}

test "play on another cheese in another tab takes nothing off this one's clock" {
  (tab, other) = (open_cheese(mild), open_cheese(mature))
  wait(2s)
  other.click("Slice A")
  wait(1s)
  tab.click("Slice A")
  expect saved_ms(tab) == 3000
}

// Back may bring a page out of the browser's cache just as it was left, with only this event.
test "the time spent on another site isn't counted" {
  tab = open_cheese(mild)
  wait(5s)
  tab.click("Slice A")
  wait(30s)
  tab.fire_event(css("html"), "pageshow")
  wait(2s)
  tab.click("Slice B")
  expect saved_ms(tab) == 7000
}
