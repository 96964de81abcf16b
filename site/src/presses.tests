// A page test's taps are never quick enough to pair up, so the scripts in test/ have those.
import test_tabs { css }
import ./helpers { game_begun, heading, mature, open_game, saved_album }

with test_tabs

test "a double click on a card opens its game as it was left, and one on the board flips" {
  set_time_limit(2m)
  (width, height) = each((1366, 768), (1920, 950))
  tab = open_game(game_begun(mature, 3), width, height)
  before = saved_album(tab)
  tab.click("Put the Cheese Back")
  tab.double_click(css("#about-mature strong"))
  expect heading(tab) == "Slice D is on top" and saved_album(tab) == before

  tab.double_click(css(".stage canvas"))
  expect heading(tab) == "Slice D over slice I"
  stack = saved_album(tab).game(mature)?.arrangement.stack() else []
  expect stack.map(piece => piece.is_flipped) == [false, false, true]
}
