// A page test's taps are never quick enough to pair up, so the scripts in test/ have those.
import test_tabs { css }
import ./helpers {
  Device, board, game_rightly_stacked, heading, laptop, mature, open_game, saved_album,
}

with test_tabs

test "a double click on a card opens its game as it was left, and one on the board flips" {
  set_time_limit(2m)
  tab = open_game(game_rightly_stacked(mature, 3), on: each(laptop, Device {
    width: 1920,
    height: 950,
  }))

  before = saved_album(tab)
  tab.click("Put the Cheese Back")
  tab.double_click(css("#about-mature strong"))
  expect heading(tab) == "Slice D is on top" and saved_album(tab) == before

  tab.double_click(board)
  expect heading(tab) == "Slice D over slice I"
  stack = saved_album(tab).game(mature)?.arrangement.stack() else []
  expect stack.map(piece => piece.is_flipped) == [false, false, true]
}

test "a double click on a button that stays put counts twice, even if the lamp goes off" {
  set_time_limit(2m)
  tab = open_game(game_rightly_stacked(mature, 7), on: laptop)
  tab.double_click("Hint")
  expect heading(tab) == "The cheese is whole again!"
  tab.double_click("Undo")
  expect tab.is_visible("7 of 9")
  tab.click("Slice B")
  turn = saved_album(tab).game(mature)?.arrangement.pieces[1].turn else panic("it wasn't saved")
  tab.double_click("Turn right")
  expect saved_album(tab).game(mature)?.arrangement.pieces[1].turn == (turn + 2) % 24
}

test "a button can be pressed by a key straight after a stray click" {
  set_time_limit(2m)
  tab = open_game(game_rightly_stacked(mature, 3), on: laptop)
  tab.double_click("New cheese")
  tab.press_in("Slice A", "enter")
  expect heading(tab) == "Slice A on the board"
  tab.back()
  expect heading(tab) == "Slice D is on top"
}
