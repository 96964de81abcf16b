// What the page's tests share: ways to open a tab, to save games behind its back, to play as
// someone who knows the answer, and to read what it shows and hear what it plays.
import json
import test_tabs { BrowserTab, TestColor, css, open_blank_tab }
import ./rules/album { Album }
import ./rules/arrangement { Arrangement }
import ./rules/bubble { Bubble }
import ./rules/game { Game }
import ./rules/level { Label }
import ./rules/maker
import ./rules/piece { Piece, SliceId }
import ./sound { Note, Sound, Speaker }

pub const mild = Label { level: :mild, batch: 7 }
pub const mature = Label { level: :mature, batch: 7 }
pub const vintage = Label { level: :vintage, batch: 7 }

// What a tab is opened on. On one that `is_still`, the player has asked for less motion.
pub data Device {
  width: Int = 1280,
  height: Int = 800,
  is_touch: Bool = false,
  is_still: Bool = false,
}

pub const laptop = Device { width: 1366, height: 768 }

pub fn touch_screen(width: Int, height: Int) -> Device { Device { width, height, is_touch: true } }

// Every test's tab is opened here. Unless it's given an album, it finds what earlier tabs saved.
pub fn open_page(address: Str, on: Device = Device {}, album: Album? = none) -> BrowserTab {
  tab = open_blank_tab()
  if on.is_touch { tab.add_touch_screen() }
  if on.is_still { tab.set_reduced_motion(true) }
  tab.resize(on.width, on.height)

  // Every frame of a wait has to be painted, so fewer of them make a quicker test.
  tab.set_frame_rate(5)
  if album is some(saved) { store_album(tab, saved) }
  tab.visit(address)
  tab
}

pub fn open_cheese(label: Label, on: Device = Device {}) -> BrowserTab {
  open_page("/?cheese={label.code()}", on: on)
}

// Opens this game, as the only one that's saved.
pub fn open_game(game: Game, on: Device = Device {}) -> BrowserTab {
  open_page("/?cheese={game.label.code()}", on: on, album: album_of([game]))
}

// What's saved once these games have been played, in this order.
pub fn album_of(games: [Game]) -> Album {
  var album = Album {}
  for game in games { album.keep(game) }
  album
}

// The page takes each of these four for another tab's save. A frozen tab wouldn't hear of it.
pub fn store_text(tab: BrowserTab, text: Str?, is_heard: Bool = true) {
  tab.store(:local, "album", text, is_heard: is_heard)
}

pub fn store_album(tab: BrowserTab, album: Album, is_heard: Bool = true) {
  store_text(tab, json.encode(album), is_heard: is_heard)
}

pub fn store_only(tab: BrowserTab, game: Game, is_heard: Bool = true) {
  store_album(tab, album_of([game]), is_heard: is_heard)
}

// This one keeps what was saved already, and returns all that it has stored.
pub fn store_more(tab: BrowserTab, games: [Game], is_heard: Bool = true) -> ignorable Album {
  var album = saved_album(tab)
  for game in games { album.keep(game) }
  store_album(tab, album, is_heard: is_heard)
  album
}

pub fn saved_text(tab: BrowserTab) -> Text? { tab.stored(:local, "album") }

pub fn saved_album(tab: BrowserTab) -> Album {
  json.try_decode<Album>(saved_text(tab) else "") else panic("no album was saved")
}

// How a slice lay when it was scattered, and the letter that it goes by.
pub fn find_slice(label: Label, slice: Int) -> (Piece, Text) {
  for spot, piece in maker.scatter(label).pieces {
    if piece.slice == slice { return (piece, "ABCDEFGHIJKL"[spot..spot + 1]) }
  }

  panic("there's no such slice")
}

pub fn letter_of(label: Label, slice: Int) -> Text { find_slice(label, slice).1 }

// Picks up a slice that hasn't been touched yet, and makes it lie as it was cut, or upside down.
pub fn pick_and_align(tab: BrowserTab, label: Label, slice: Int, is_flipped: Bool = false) {
  (piece, letter) = find_slice(label, slice)
  tab.click("Slice {letter}")
  for _ in 0..min(piece.turn, 24 - piece.turn) {
    tab.click(if piece.turn <= 12 { "Turn left" } else { "Turn right" })
  }

  if piece.is_flipped != is_flipped { tab.click("Flip") }
}

pub fn stack_slices(tab: BrowserTab, label: Label, slices: [Int], is_flipped: Bool = false) {
  for slice in slices {
    pick_and_align(tab, label, slice, is_flipped: is_flipped)
    tab.click("Stack it")
  }
}

// A game that hasn't been judged, with these slices stacked as they were cut. The bottom one is A.
pub fn game_with_stack(label: Label, slices: [SliceId]) -> Game {
  loose = maker.scatter(label).pieces.filter(piece => not slices.has(piece.slice))
  var arrangement = Arrangement.loose(slices.map(slice => Piece { slice }) + loose)
    else panic("a slice is there twice")
  for spot in 0..slices.size { arrangement.put(spot, spot) }
  var game = Game(label)
  game.rearrange(arrangement)
  game
}

// A game whose first slices have been stacked rightly, each under the letter that it began with.
pub fn game_rightly_stacked(label: Label, count: Int) -> Game {
  var game = Game(label)
  var arrangement = copy game.arrangement
  for slice in 0..count {
    spot = arrangement.pieces.find_where(piece => piece.slice == slice) else panic("it's lost")
    if arrangement.pieces[spot].is_flipped { arrangement.flip(spot) }
    arrangement.turn(spot, -arrangement.pieces[spot].turn)
    arrangement.put(spot, slice)
  }

  game.rearrange(arrangement)
  game
}

// The letters of the stack from the bottom up, as a pile is named. The page lists them top first.
pub fn stack_letters(tab: BrowserTab) -> Text {
  tab.texts(css(".slabs .letter")).reversed().join("")
}

// The name of what lies in each place on the grass, or "" if nothing does.
pub fn on_grass(tab: BrowserTab) -> List<Text> {
  List.filled_by(tab.count(css(".grass li")), at => {
    button = css(".grass li:nth-child({at + 1}) button")
    if tab.count(button) == 0 { "" } else { tab.attribute(button, "aria-label") else "" }
  })
}

pub fn heading(tab: BrowserTab) -> Text { tab.texts(css(".caption h2")).join("") }
pub fn advice(tab: BrowserTab) -> Text { tab.texts(css(".caption p")).join("") }
pub fn prize(tab: BrowserTab) -> Text { tab.texts(css(".prize h2")).join("") }

// The round picture in the middle. While the lamp is on, it shows the whole cheese.
pub const board = css(".stage canvas")

pub data Disc { x: F64, y: F64, radius: F64 }

// The holes of a cut that has been mirrored and then turned. It shares no geometry with the page.
pub fn expected_holes(
  label: Label,
  cut: Int,
  turn: Int = 0,
  is_mirrored: Bool = false,
) -> List<Disc> {
  maker.make(label).bubbles.filter_map(bubble => cross_section(bubble, cut, turn, is_mirrored))
}

// The holes in the top of a slice that's lying as it was scattered.
pub fn scattered_holes(label: Label, slice: Int) -> List<Disc> {
  (piece, _) = find_slice(label, slice)
  cut = if piece.is_flipped { slice } else { slice + 1 }
  expected_holes(label, cut, turn: piece.turn, is_mirrored: piece.is_flipped)
}

fn cross_section(bubble: Bubble, cut: Int, turn: Int, is_mirrored: Bool) -> Disc? {
  squared = F64(bubble.radius).powi(2) - (120.0 * F64(cut) - F64(bubble.height)).powi(2)
  if squared <= 0.0 { return none }
  x = F64(bubble.distance) * F64(bubble.angle).to_radians().cos()
  y = F64(bubble.distance) * F64(bubble.angle).to_radians().sin()
    * (if is_mirrored { -1.0 } else { 1.0 })
  by = (15.0 * F64(turn)).to_radians()
  Disc { x: x * by.cos() - y * by.sin(), y: x * by.sin() + y * by.cos(), radius: squared.sqrt() }
}

// The color at a point of a canvas that's `units` across, measured from its middle.
pub fn color_in(tab: BrowserTab, canvas: Str, units: F64, x: F64, y: F64) -> TestColor {
  box = tab.bounding_box(canvas)
  tab.color_at(canvas, box.width * (0.5 + x / units), box.height / 2.0 + box.width * y / units)
}

// How many of the cheese's units there are across the board, and across a picture on the grass.
pub const board_units = 2400.0
pub const grass_units = 2100.0

pub fn picture_on_grass(name: Str) -> Text { css(".grass [aria-label='{name}'] canvas") }

// A hole is brown and the cheese is pale yellow, and they differ most in their green.
fn is_brown(color: TestColor) -> Bool { color.g < 170 }
pub fn is_pale_yellow(color: TestColor) -> Bool { color.g > 190 }

// A hole's rim has a highlight, so its colors are read this many units to either side.
const rim_margin = 18.0

// Checks that a solid slice shows each of these holes, with its rim in the right place.
pub fn expect_holes(tab: BrowserTab, canvas: Str, units: F64, holes: [Disc]) {
  for hole in holes {
    rim = hole.x + hole.radius
    expect is_brown(color_in(tab, canvas, units, rim - rim_margin, hole.y))
    expect is_pale_yellow(color_in(tab, canvas, units, rim + rim_margin, hole.y))
  }
}

// This stands in for the speaker. It knows each sound by ear, and not by the notes that the page
// has for it.
pub data Listener { heard: List<Sound> = [] }

pub Listener is Speaker {
  fn start(edit self, notes: [Note]) {
    @heard.push(match notes {
      [note] if note.to_hertz > note.from_hertz => :flip
      [note] => if note.seconds < 0.1 { :tick } else { :thud }
      [first, second, ..] => if second.from_hertz > first.from_hertz { :fanfare } else { :groan }
      [] => panic("a sound has no notes")
    })
  }
}
