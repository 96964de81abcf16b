// A slice of cheese, painted from above.
import browser
import ../rules/bubble { cheese_radius }
import ../rules/cheese { Cheese }
import ../rules/level { Level }
import ../rules/piece { Face, Piece, Turn, notch_degrees }
import ./pen { Circle, Pen, fill_circle, isolated, paint_disc, paint_ring, round_gradient }

pub const paste = Circle { radius: F64(cheese_radius) }
pub const rind = Circle { radius: paste.radius + 45.0 }

pub data Wax { light: Literal, dark: Literal }

pub table wax_of(level: Level) -> Wax {
  :mild    => Wax { light: "#e4483a", dark: "#a8231f" }
  :nutty   => Wax { light: "#ec8a2a", dark: "#b25512" }
  :mature  => Wax { light: "#9a4a86", dark: "#622558" }
  :vintage => Wax { light: "#4d4743", dark: "#211d1c" }
}

pub fn is_rind(cheese: Cheese, face: Face) -> Bool {
  face.cut == 0 or face.cut == cheese.slice_count
}

pub fn paint_slice(pen: Pen, cheese: Cheese, level: Level, piece: Piece) {
  if is_rind(cheese, piece.top()) { return paint_end(pen, level, piece.turn) }

  paint_wax(pen, level)
  pen.fill_style = round_gradient(pen, paste, -0.35, "#fff0ad", "#f8d25e")
  fill_circle(pen, paste)
  for hole in cheese.holes(piece.top()) { paint_hollow(pen, Circle.of(hole)) }
  for opening in openings(cheese, piece) {
    pen.fill_style = round_gradient(pen, opening, 0.4, "#a05e12", "#6e3a08")
    fill_circle(pen, opening)
  }
}

pub fn paint_end(pen: Pen, level: Level, turn: Turn) {
  paint_wax(pen, level)
  paint_label(pen, level, turn)
}

fn paint_wax(pen: Pen, level: Level) {
  wax = wax_of(level)
  pen.fill_style = round_gradient(pen, rind, -0.5, wax.light, wax.dark)
  fill_circle(pen, rind)
}

// Where a bubble goes right through a slice, the smaller of its two holes opens into shadow.
fn openings(cheese: Cheese, piece: Piece) -> List<Circle> {
  cheese.bubbles.filter_map(bubble => {
    above = try bubble.hole_in(piece.top())
    below = try bubble.hole_in(piece.underside())
    Circle.of(if above.radius_squared < below.radius_squared { above } else { below })
  })
}

// The light comes from the top left, so a hollow is brightest at its bottom right.
fn paint_hollow(pen: Pen, hole: Circle) {
  paint_ring(pen, Circle { ..hole, x: hole.x + 5.0, y: hole.y + 5.0 }, "#fff8d6", 16.0)
  pen.fill_style = round_gradient(pen, hole, 0.4, "#dfa030", "#a86812")
  fill_circle(pen, hole)
}

// The dairy's paper label, which is on the rind at each end.
fn paint_label(pen: Pen, level: Level, turn: Turn) {
  ink = wax_of(level).dark
  isolated(pen, () => {
    pen.rotate(F64(turn * notch_degrees).to_radians())
    paint_disc(pen, Circle { radius: 640.0 }, "#fff7e0")
    paint_ring(pen, Circle { radius: 575.0 }, ink, 18.0)
    pen.fill_style = ink
    pen.text_align = :center
    pen.text_baseline = :middle
    pen.font = "bold 260px Georgia, serif"
    pen.fill_text(level.title, 0, 10, 1000)
    pen.font = "bold 105px Georgia, serif"
    pen.fill_text("HILLTOP", 0, -270)
    pen.fill_text("DAIRY", 0, 280)
  })
}
