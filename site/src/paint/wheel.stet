// A whole cheese in its wax, with a line at each cut.
import browser
import ../rules/bubble { slice_thickness }
import ../rules/level { Level }
import ./pen { Pen }
import ./slab { paint_edge }
import ./slice { paint_end }

const squash = 0.4

pub fn paint_wheel(pen: Pen, level: Level) {
  depth = 0.8 * F64(slice_thickness)
  pen.translate(0, depth * F64(level.slice_count) / 2.0)
  for _ in 0..level.slice_count {
    pen.translate(0, -depth)
    paint_edge(pen, level, squash, depth)
  }

  pen.scale(1, squash)
  paint_end(pen, level, 0)
}
