// What the page's tests share: a player who knows the answer, and a way to read a canvas.
import json
import test_tabs { BrowserTab, TestColor, css, open_blank_tab, open_tab }
import ./rules/album { Album }
import ./rules/arrangement { Arrangement }
import ./rules/bubble { Bubble }
import ./rules/game { Game }
import ./rules/level { Label }
import ./rules/maker
import ./rules/piece { Piece, SliceId }

pub const mild = Label { level: :mild, batch: 7 }
pub const mature = Label { level: :mature, batch: 7 }
pub const vintage = Label { level: :vintage, batch: 7 }

pub fn open_cheese(label: Label) -> BrowserTab {
  tab = open_tab("/?cheese={label.code()}")
  tab.set_frame_rate(5)
  tab
}

// Opens a saved game in a window of this size.
pub fn open_game(game: Game, width: Int, height: Int, is_touch: Bool = false) -> BrowserTab {
  tab = open_blank_tab()
  if is_touch { tab.add_touch_screen() }
  tab.resize(width, height)
  tab.set_frame_rate(5)
  tab.store(:local, "album", saved_text(game))
  tab.visit("/?cheese={game.label.code()}")
  tab
}

// How a slice lay when it was scattered, and the letter that it goes by.
pub fn find_slice(label: Label, slice: Int) -> (Piece, Text) {
  for spot, piece in maker.scatter(label).pieces {
    if piece.slice == slice { return (piece, "ABCDEFGHIJKL"[spot..spot + 1]) }
  }

  panic("there's no such slice")
}

pub fn letter_of(label: Label, slice: Int) -> Text { find_slice(label, slice).1 }

// Picks up a slice that hasn't been touched yet, and makes it lie as it was cut, or upside down.
pub fn pick_and_align(tab: BrowserTab, label: Label, slice: Int, is_flipped: Bool = false) {
  (piece, letter) = find_slice(label, slice)
  tab.click("Slice {letter}")
  for _ in 0..min(piece.turn, 24 - piece.turn) {
    tab.click(if piece.turn <= 12 { "Turn left" } else { "Turn right" })
  }

  if piece.is_flipped != is_flipped { tab.click("Flip") }
}

pub fn stack_slices(tab: BrowserTab, label: Label, slices: [Int], is_flipped: Bool = false) {
  for slice in slices {
    pick_and_align(tab, label, slice, is_flipped: is_flipped)
    tab.click("Stack it")
  }
}

// A game that hasn't been judged, with these slices stacked as they were cut. The bottom one is A.
pub fn game_with_stack(label: Label, slices: [SliceId]) -> Game {
  loose = maker.scatter(label).pieces.filter(piece => not slices.has(piece.slice))
  var arrangement = Arrangement.loose(slices.map(slice => Piece { slice }) + loose)
    else panic("a slice is there twice")
  for spot in 0..slices.size { arrangement.put(spot, spot) }
  var game = Game(label)
  game.rearrange(arrangement)
  game
}

// A game whose first slices have been stacked rightly, each under the letter that it began with.
pub fn game_begun(label: Label, count: Int) -> Game {
  var game = Game(label)
  var arrangement = copy game.arrangement
  for slice in 0..count {
    spot = arrangement.pieces.find_where(piece => piece.slice == slice) else panic("it's lost")
    if arrangement.pieces[spot].is_flipped { arrangement.flip(spot) }
    arrangement.turn(spot, -arrangement.pieces[spot].turn)
    arrangement.put(spot, slice)
  }

  game.rearrange(arrangement)
  game
}

// What a tab saves, if this is the only game that has been played.
pub fn saved_text(game: Game) -> Text {
  var album = Album {}
  album.keep(game)
  json.encode(album)
}

pub fn saved_album(tab: BrowserTab) -> Album {
  json.try_decode<Album>(tab.stored(:local, "album") else "") else panic("no album was saved")
}

pub fn stack_letters(tab: BrowserTab) -> Text { tab.texts(css(".pile .letter")).join("") }

// The name of what lies in each place on the grass, or "" if nothing does.
pub fn on_grass(tab: BrowserTab) -> List<Text> {
  List.filled_by(tab.count(css(".grass li")), at => {
    button = css(".grass li:nth-child({at + 1}) button")
    if tab.count(button) == 0 { "" } else { tab.attribute(button, "aria-label") else "" }
  })
}

pub fn heading(tab: BrowserTab) -> Text { tab.texts(css(".caption h2")).join("") }
pub fn advice(tab: BrowserTab) -> Text { tab.texts(css(".caption p")).join("") }

pub data Disc { x: F64, y: F64, radius: F64 }

// The holes of a cut that has been mirrored and then turned. It shares no geometry with the page.
pub fn expected_holes(
  label: Label,
  cut: Int,
  turn: Int = 0,
  is_mirrored: Bool = false,
) -> List<Disc> {
  maker.make(label).bubbles.filter_map(bubble => cross_section(bubble, cut, turn, is_mirrored))
}

fn cross_section(bubble: Bubble, cut: Int, turn: Int, is_mirrored: Bool) -> Disc? {
  squared = F64(bubble.radius).powi(2) - (120.0 * F64(cut) - F64(bubble.height)).powi(2)
  if squared <= 0.0 { return none }
  x = F64(bubble.distance) * F64(bubble.angle).to_radians().cos()
  y = F64(bubble.distance) * F64(bubble.angle).to_radians().sin()
    * (if is_mirrored { -1.0 } else { 1.0 })
  by = (15.0 * F64(turn)).to_radians()
  Disc { x: x * by.cos() - y * by.sin(), y: x * by.sin() + y * by.cos(), radius: squared.sqrt() }
}

// The color at a point of a canvas that's `units` across, measured from its middle.
pub fn color_in(tab: BrowserTab, canvas: Str, units: F64, x: F64, y: F64) -> TestColor {
  box = tab.bounding_box(canvas)
  tab.color_at(canvas, box.width * (0.5 + x / units), box.height / 2.0 + box.width * y / units)
}
