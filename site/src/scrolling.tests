// A finger that slides over the game to scroll it.
import random
import test_tabs { BrowserTab, css, wait }
import ./helpers {
  Listener, board, game_rightly_stacked, heading, mature, open_game, saved_album, touch_screen,
}
import ./sound { Speaker }

with test_tabs, Speaker = Listener {}

fn slide_up_the_right(tab: BrowserTab) {
  size = tab.bounding_box(board).width
  tab.finger_down(board, 0.8 * size, size / 2.0 + 75.0)
  tab.finger_move(board, 0.8 * size, size / 2.0 - 75.0)
  tab.finger_up()
}

test "with nothing in hand, a finger on the board scrolls in silence, and a tap still picks up" {
  set_time_limit(2m)
  tab = open_game(game_rightly_stacked(mature, 3), on: touch_screen(390, 664))
  (before, top) = (saved_album(tab), tab.bounding_box(board).y)
  slide_up_the_right(tab)
  expect heading(tab) == "Slice D is on top" and saved_album(tab) == before
  expect tab.bounding_box(board).y < top - 100.0

  tab.scroll_by(board, 0.0, -500.0)
  tab.tap(board)
  expect heading(tab) == "Slice D over slice I" and Speaker.heard == []
  expect saved_album(tab) == before

  slide_up_the_right(tab)
  expect tab.bounding_box(board).y == top and Speaker.heard.has(:tick)
  expect saved_album(tab).game(mature)?.arrangement.stack().map(piece => piece.turn) == [0, 0, 18]
}

// A stacked slice's handle is left out, since it's there to be dragged.
test "with nothing in hand, no slide over any part of a game changes it or makes a sound" {
  set_time_limit(3m)
  (stacked, width, height) = each((3, 390, 664), (8, 667, 375), (9, 320, 700))
  tab = open_game(game_rightly_stacked(mature, stacked).judged(), on: touch_screen(width, height))
  before = (saved_album(tab), heading(tab))
  var draw = random.new(width)
  regions = [".caption", ".controls", ".slabs", ".buttons"].map(selector => css(selector))
  for part in regions + [board, board, board, "Slice C", "New cheese"] {
    box = tab.bounding_box(part)
    (x, y) = (box.width * (0.2 + 0.6 * draw.float()), box.height * (0.2 + 0.6 * draw.float()))
    tab.finger_down(part, x, y)

    // It goes roughly toward the middle of the window, so that it stays on the screen.
    shown = tab.bounding_box(part)
    inward = (F64(height) / 2.0 - shown.y - y).atan2(F64(width) / 2.0 - shown.x - x)
    (bearing, length) = (inward + draw.float() - 0.5, 30.0 + 60.0 * draw.float())
    tab.finger_move(part, x + length * bearing.cos(), y + length * bearing.sin())
    tab.finger_up()
    wait(1s)
    expect (saved_album(tab), heading(tab)) == before and Speaker.heard == []
  }
}
