// The board, where a slice is held over its neighbor and the light shines through it.
import browser
import math { pi, tau }
import ../motion { Handful, Motion }
import ../rules/cheese { Cheese }
import ../rules/level { Level }
import ../rules/piece { Piece, notches }
import ./pen { Circle, Pen, fill_circle, isolated, paint_disc, paint_ring, round_gradient }
import ./slice { is_rind, paint_end, paint_slice, paste, rind, wax_of }

pub const board_width = 2400.0

const board = Circle { radius: 1200.0 }
const blue = "#2277dd"
const light_blue = "#6cb8ff"
const green = "#1ea648"
const light_green = "#7be68c"

pub fn paint_board(pen: Pen, cheese: Cheese, level: Level, motion: Motion) {
  paint_wood(pen)
  below = motion.scene.below
  held = motion.scene.held else {
    if below is some(top) { paint_top_of_stack(pen, cheese, level, top) } else { paint_brand(pen) }
    return
  }

  // Until it's halfway over, a slice that's being flipped still shows the side that it did before.
  shown = if motion.flip > 0.5 { held.flipped() } else { held }
  if below is some(neighbor) { paint_neighbor(pen, cheese, level, neighbor, held.lowest) }
  isolated(pen, () => {
    size = 1.0 + 0.14 * motion.drop
    pen.global_alpha = 1.0 - motion.drop
    pen.scale(size, size * (motion.flip * pi).cos().abs())
    pen.rotate((motion.scene.slack + motion.swing).to_radians())
    if below is none {
      paint_slice(pen, cheese, level, shown.highest)
    } else {
      paint_see_through(pen, cheese, level, shown)
    }
  })
}

fn paint_wood(pen: Pen) {
  pen.fill_style = round_gradient(pen, board, -0.4, "#dcab6e", "#b97f45")
  fill_circle(pen, board)
  for ring in 1..12 {
    // The growth rings wander a little, as a tree's do.
    wander = F64(ring)
    grain = Circle {
      x: 30.0 * (wander * 1.3).sin(),
      y: 24.0 * (wander * 0.9).cos(),
      radius: 92.0 * wander,
    }

    paint_ring(pen, grain, "rgb(120 70 25 / 0.13)", 8.0 + 6.0 * F64(ring % 3))
  }

  paint_ring(pen, Circle { radius: board.radius - 15.0 }, "#7d4e24", 30.0)
  for notch in 0..notches {
    angle = tau * F64(notch) / F64(notches)
    paint_disc(
      pen,
      Circle { x: 1115.0 * angle.cos(), y: 1115.0 * angle.sin(), radius: 11.0 },
      "#7d4e24",
    )
  }
}

// These words are burned into the wood, and show while the board is bare.
fn paint_brand(pen: Pen) {
  pen.fill_style = "rgb(96 52 16 / 0.7)"
  pen.text_align = :center
  pen.text_baseline = :middle
  pen.font = "italic 150px Georgia, serif"
  for at, line in ["Choose a slice", "from the grass"] { pen.fill_text(line, 0, 190 * at - 95) }
}

fn paint_top_of_stack(pen: Pen, cheese: Cheese, level: Level, top: Piece) {
  paint_slice(pen, cheese, level, top)
  for hole in cheese.holes(top.top()) { paint_ring(pen, Circle.of(hole), blue, 20.0) }
}

// Only the neighbor's holes matter here, so the rest of it is plain.
fn paint_neighbor(pen: Pen, cheese: Cheese, level: Level, neighbor: Piece, held: Piece) {
  if is_rind(cheese, neighbor.top()) { return paint_slice(pen, cheese, level, neighbor) }

  paint_disc(pen, rind, wax_of(level).dark)
  pen.fill_style = round_gradient(pen, paste, -0.2, "#fffdf0", "#fde9a4")
  fill_circle(pen, paste)
  underside = cheese.holes(held.underside())
  for hole in cheese.holes(neighbor.top()) {
    shows_match = level.has_lights and hole.has_match(underside)
    circle = Circle.of(hole)
    if shows_match { paint_ring(pen, circle, "rgb(53 181 88 / 0.3)", 70.0) }
    (light, dark) = if shows_match { (light_green, green) } else { (light_blue, blue) }
    pen.fill_style = round_gradient(pen, circle, 0.4, light, dark)
    fill_circle(pen, circle)
  }
}

// The holes in the top are faint, and those in the underside, which have to match, are bold.
fn paint_see_through(pen: Pen, cheese: Cheese, level: Level, held: Handful) {
  paint_disc(pen, paste, "rgb(255 214 80 / 0.18)")
  paint_ring(
    pen,
    Circle { radius: (paste.radius + rind.radius) / 2.0 },
    wax_of(level).light,
    rind.radius - paste.radius,
  )
  if is_rind(cheese, held.highest.top()) {
    isolated(pen, () => {
      pen.global_alpha *= 0.16
      paint_end(pen, level, held.highest.turn)
    })
  }

  for hole in cheese.holes(held.highest.top()) {
    paint_disc(pen, Circle.of(hole), "rgb(240 175 40 / 0.1)")
    paint_ring(pen, Circle.of(hole), "rgb(205 135 20 / 0.6)", 6.0)
  }

  for hole in cheese.holes(held.lowest.underside()) {
    paint_ring(pen, Circle.of(hole), "#3a2a14", 18.0)
  }
}
