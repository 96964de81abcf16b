import json
import test_tabs { css, wait }
import ./helpers {
  advice, album_of, find_slice, game_with_stack, heading, mature, mild, open_cheese, pick_and_align,
  prize, saved_album, saved_text, stack_letters, stack_slices, store_album, store_more, store_only,
  store_text,
}

with test_tabs

test "a reload keeps the stack, and the way that each slice lies" {
  tab = open_cheese(mild)
  stack_slices(tab, mild, [0])
  pick_and_align(tab, mild, 1)
  (_, letter) = find_slice(mild, 1)
  tab.reload()
  tab.click("Slice {letter}")
  expect advice(tab).ends_with("It fits!")
}

test "each cheese has its own saved game" {
  tab = open_cheese(mild)
  tab.click("Slice B")
  tab.click("Stack it")
  tab.visit("/?cheese=mild-8")
  expect stack_letters(tab) == ""
  tab.visit("/?cheese=mild-7")
  expect stack_letters(tab) == "B"
}

test "two tabs on one cheese share its stack, and neither can undo the other's move" {
  (first, second) = (open_cheese(mild), open_cheese(mild))
  first.click("Slice A")
  first.click("Stack it")
  first.click("Slice B")
  second.click("Slice B")
  second.click("Stack it")
  wait(1s)
  expect stack_letters(first) == "AB"
    and heading(first) == "Slice B is on top"
    and first.is_disabled("Undo")
}

test "a tab that nobody touches shows whatever another saves, and never changes it" {
  set_time_limit(2m)
  (wrong, whole) = (game_with_stack(mild, [1, 0, 2, 3, 4]), game_with_stack(mild, [0, 1, 2, 3, 4]))

  // A full stack that hasn't been judged has a slice in the other tab's hand.
  stages = [
    (game_with_stack(mild, [0, 1]), "Slice B is on top"),
    (wrong, "Slice E over slice D"),
    (wrong.judged(), "2 joins are wrong"),
    (whole, "Slice E over slice D"),
    (whole.judged(), "The cheese is whole again!"),
  ]

  tab = open_cheese(mild)
  for first in stages {
    for second in stages {
      for (game, shown) in [first, second] {
        store_only(tab, game)
        wait(200ms)
        expect saved_text(tab) == json.encode(album_of([game])) and heading(tab) == shown
      }
    }
  }
}

test "a move in a tab that hasn't heard of a win doesn't erase it" {
  tab = open_cheese(mild)
  tab.click("Slice A")
  won = game_with_stack(mild, [0, 1, 2, 3, 4]).judged()
  store_only(tab, won, is_heard: false)
  tab.click("Flip")
  tab.reload()
  expect prize(tab) == "Gold in 0:00"
}

test "opening a cheese doesn't judge it again over a win that it hasn't heard of" {
  tab = open_cheese(mild)
  whole = game_with_stack(mild, [0, 1, 2, 3, 4])
  store_only(tab, whole)
  tab.click("Put the Cheese Back")
  var won = copy whole
  won.pass_time(9000)
  won.judge()
  store_only(tab, won, is_heard: false)
  tab.click("Play Mild")
  expect saved_text(tab) == json.encode(album_of([won]))
  expect prize(tab) == "Gold in 0:09"
}

// The other tab stacks three slices, of this cheese or of another.
test "no kind of move loses a save that it hasn't heard of, and the page shows what's saved" {
  set_time_limit(3m)
  is_same_cheese = each(true, false)
  tab = open_cheese(mild)
  theirs = game_with_stack(if is_same_cheese { mild } else { mature }, [2, 3, 4])
  for key in ["left", "f", "s", "b", "a", "o", "h", "ctrl+z", "ctrl+shift+z"] {
    store_only(tab, game_with_stack(mild, [0]))
    tab.reload()
    for earlier_key in ["down", "s", "down", "f", "ctrl+z"] { tab.press(earlier_key) }
    before = saved_album(tab).game(mild)
    store_more(tab, [theirs], is_heard: false)
    tab.press(key)
    after = saved_album(tab)
    expect after.game(theirs.label) == theirs
    expect is_same_cheese or key == "b" or after.game(mild)?.arrangement != before?.arrangement
    expect tab.is_disabled("Undo") == (is_same_cheese or key == "ctrl+z")
    expect advice(tab).starts_with("Slice ") == (key == "h" and not is_same_cheese)
    shown = stack_letters(tab)
    tab.reload()
    expect stack_letters(tab) == shown
  }
}

// The other tab takes a hint and undoes it, which leaves the slices as they were. Before the move,
// there's one step to undo and one to redo. README.md has an open question about this.
test "a move that's dropped with no slice moved counts for Undo, unless it's a hint or a fresh start" {
  set_time_limit(2m)
  tab = open_cheese(mild)
  for (button, undo_steps, can_redo) in [
    ("Turn left", 2, false),
    ("Stack it", 2, false),
    ("Put back", 1, true),
    ("Undo", 0, true),
    ("Redo", 2, false),
    ("Hint", 1, true),
    ("Start again", 1, true),
  ] {
    store_text(tab, none)
    tab.reload()
    for key in ["down", "left", "f", "ctrl+z"] { tab.press(key) }
    ours = saved_album(tab).game(mild) else panic("it wasn't saved")
    var theirs = copy ours
    _ = theirs.take_hint()
    theirs.rearrange(ours.arrangement)
    store_only(tab, theirs, is_heard: false)
    tab.click(button)
    expect saved_album(tab).game(mild) == theirs and heading(tab) == "Slice A on the board"
    expect tab.is_enabled("Redo") == can_redo
    for _ in 0..undo_steps {
      expect tab.is_enabled("Undo")
      tab.press("ctrl+z")
    }

    expect tab.is_disabled("Undo")
  }
}

test "picking up a slice loses no save that it hasn't heard of" {
  set_time_limit(2m)
  tab = open_cheese(mild)
  for theirs in [
    game_with_stack(mild, [2, 3, 4]),
    game_with_stack(mild, [1, 0, 2, 3, 4]).judged(),
    game_with_stack(mild, [0, 1, 2, 3, 4]).judged(),
    game_with_stack(mature, [2, 3, 4]),
  ] {
    store_text(tab, none)
    tab.reload()
    wait(5s)
    store_only(tab, theirs, is_heard: false)
    tab.click("Slice A")
    expect saved_album(tab).game(theirs.label) == theirs
    expect heading(tab) == "Slice A on the board"
  }
}

test "a slice that another tab has just put in a pile is picked up with its pile" {
  tab = open_cheese(mild)
  var theirs = game_with_stack(mild, [0, 1, 2])
  var piled = copy theirs.arrangement
  piled.set_aside(0)
  theirs.rearrange(piled)
  store_only(tab, theirs, is_heard: false)
  tab.click("Slice B")
  expect heading(tab) == "Pile A-B-C on the board"
  expect tab.attribute("Pile A-B-C", "aria-pressed") == "true"
  tab.press("down")
  expect heading(tab) == "Slice D on the board"
}

test "picking up a slice of a cheese that has won saves nothing" {
  tab = open_cheese(mild)
  kept = album_of([
    game_with_stack(mild, [0, 1, 2, 3, 4]).judged(),
    game_with_stack(Label { level: :mild, batch: 8 }, [0]),
  ])

  store_album(tab, kept)
  wait(1s)
  tab.click("Slice B")
  expect heading(tab) == "Slice B over slice A" and saved_album(tab) == kept
}

// The first version of the page saved this, with a mended slice still in hand.
const first_versions_album = `{"games":[{"label":{"level":"mild","batch":7},"arrangement":{`
  + `"pieces":[{"slice":4,"turn":0,"is_flipped":false},{"slice":2,"turn":0,"is_flipped":false},`
  + `{"slice":1,"turn":0,"is_flipped":false},{"slice":3,"turn":0,"is_flipped":false},`
  + `{"slice":0,"turn":0,"is_flipped":false}],"stacked":[4,2,1,3,0]},`
  + `"has_had_hint":false,"has_been_wrong":true,"played_ms":42000}],"bests":[]}`

test "a game that the first version saved opens as it was left, and wins what it was owed" {
  tab = open_cheese(mature)
  store_text(tab, first_versions_album)
  tab.visit("/?cheese=mild-7")
  expect stack_letters(tab) == "ECBDA" and advice(tab).starts_with("All 10 bubbles are round.")
  expect prize(tab) == "Silver in 0:42"
}

test "a damaged save gives a fresh game" {
  tab = open_cheese(mild)
  store_text(tab, `{"games":[{"label":7}]}`)
  tab.reload()
  expect tab.count(css(".grass button")) == 5
}

test "a damaged game doesn't cost the best results" {
  tab = open_cheese(mild)
  won = game_with_stack(mild, [0, 1, 2, 3, 4]).judged()
  store_text(tab, json.encode(album_of([won])).replace(`"slice":1`, `"slice":2`))
  tab.visit("/")
  expect tab.texts(css(".note")) == ["Gold in 0:00"]
}

test "whichever game or result is damaged, all of the others outlast the next save" {
  set_time_limit(2m)
  undamaged = album_of([
    game_with_stack(Label { level: :nutty, batch: 1 }, [0, 1, 2, 3, 4, 5, 6]).judged(),
    game_with_stack(Label { level: :mild, batch: 1 }, [0, 1, 2, 3, 4]).judged(),
  ])

  records =
    undamaged.games.map(game => json.encode(game)) + undamaged.bests.map(best => json.encode(best))

  tab = open_cheese(mature)
  for record in records {
    for damaged in ["null", "\{}", record.replace(`"level":"`, `"level":"blue `)] {
      text = json.encode(undamaged).replace(record, damaged)
      store_text(tab, text)
      tab.reload()
      tab.press("h")
      kept = saved_text(tab) else ""
      expect records.filter(other => not kept.contains(other)) == [record]
      expect tab.stored_keys(:local).any(key => tab.stored(:local, key) == text)
    }
  }
}

test "the game goes on when nothing can be saved" {
  tab = open_cheese(mild)
  tab.set_storage_full(true)
  for _ in 0..5 { tab.click("Hint") }
  expect heading(tab) == "The cheese is whole again!"
}

test "an older save doesn't take back the moves that couldn't be saved" {
  tab = open_cheese(mild)
  tab.click("Hint")
  tab.set_storage_full(true)
  for button in ["Hint", "Hint", "Put the Cheese Back", "Play Mild", "Hint"] { tab.click(button) }
  expect stack_letters(tab) == "ECBD"
  tab.set_storage_full(false)
  tab.click("Hint")
  tab.reload()
  expect heading(tab) == "The cheese is whole again!"
}
