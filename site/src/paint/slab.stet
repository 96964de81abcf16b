// A slice seen from the side and a little above, as it is in the stack.
import browser
import math { pi }
import ../rules/cheese { Cheese }
import ../rules/level { Level }
import ../rules/piece { Piece }
import ./pen { Pen, isolated }
import ./slice { paint_slice, rind, wax_of }

const outline_width = 18.0

// The height of the curve at the front of a slab's outline.
pub fn curve_height(squash: F64) -> F64 { rind.radius * squash + outline_width / 2.0 }

// `squash` is how much shorter the top looks than it's wide, and `depth` is the height of the edge.
// The middle of the top is at the pen's origin.
pub fn paint_slab(pen: Pen, cheese: Cheese, level: Level, piece: Piece, squash: F64, depth: F64) {
  paint_edge(pen, level, squash, depth)
  isolated(pen, () => {
    pen.scale(1, squash)
    paint_slice(pen, cheese, level, piece)
  })
}

pub fn paint_edge(pen: Pen, level: Level, squash: F64, depth: F64) {
  wax = wax_of(level)
  shine = pen.create_linear_gradient(-rind.radius, 0, rind.radius, 0)
  shine.add_color_stop(0, wax.dark)
  shine.add_color_stop(0.3, wax.light)
  shine.add_color_stop(1, wax.dark)
  pen.fill_style = shine
  trace_edge(pen, squash, depth)
  pen.fill()
  pen.stroke_style = "rgb(0 0 0 / 0.25)"
  pen.line_width = outline_width
  pen.stroke()
}

// The near side of the rind, between the top's rim and the underside's.
pub fn trace_edge(pen: Pen, squash: F64, depth: F64) {
  pen.begin_path()
  pen.ellipse(0, 0, rind.radius, rind.radius * squash, 0, pi, 0, counterclockwise: true)
  pen.ellipse(0, depth, rind.radius, rind.radius * squash, 0, 0, pi)
  pen.close_path()
}
