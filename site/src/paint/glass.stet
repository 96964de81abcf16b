// The stack held up to a lamp, where it turns as clear as glass and shows its bubbles.
import browser
import math { tau }
import ../rules/bubble { slice_thickness }
import ../rules/cheese { Cheese }
import ../rules/level { Level }
import ../rules/piece { Piece, wrong_joins }
import ../rules/xray { Part, parts_of }
import ./camera { Camera }
import ./pen { Circle, Pen, fill_circle, isolated, paint_disc, round_gradient }
import ./slab { paint_edge, trace_edge }
import ./slice { paint_slice, rind }

const red = "#ff5a47"

// How many units across a picture has to be to hold the stack, however it's tilted.
pub fn glass_width(slice_count: Int) -> F64 {
  2.16 * rind.radius.hypot(F64(slice_count * slice_thickness) / 2.0)
}

// `clarity` runs from 0 for solid cheese to 1 for glass.
pub fn paint_glass(
  pen: Pen,
  cheese: Cheese,
  level: Level,
  stack: [Piece],
  camera: Camera,
  clarity: F64,
) {
  halo = Circle { radius: glass_width(stack.size) / 2.0 }
  pen.fill_style = round_gradient(pen, halo, 0.0, "rgb(255 170 40 / 0.5)", "rgb(255 170 40 / 0)")
  fill_circle(pen, halo)

  paint_body(pen, stack.size, camera)
  for part in parts_of(cheese, stack).sorted_by(part => camera.nearness(part).to_int_clamped()) {
    paint_part(pen, part, camera)
  }

  paint_seams(pen, stack, camera)
  if clarity < 1.0 {
    isolated(pen, () => {
      pen.global_alpha = 1.0 - clarity
      paint_solid(pen, cheese, level, stack, camera)
    })
  }
}

fn paint_solid(pen: Pen, cheese: Cheese, level: Level, stack: [Piece], camera: Camera) {
  top = stack.last() else return
  pen.translate(0, camera.level_of(stack.size * slice_thickness))
  paint_edge(pen, level, camera.squash(), F64(stack.size * slice_thickness) * camera.upright())
  pen.scale(1, camera.squash())
  pen.rotate(camera.spin.to_radians())
  paint_slice(pen, cheese, level, top)
}

fn paint_body(pen: Pen, slice_count: Int, camera: Camera) {
  height = slice_count * slice_thickness
  glow = pen.create_linear_gradient(-rind.radius, 0, rind.radius, 0)
  for (at, opacity) in [(0.0, 0.75), (0.12, 0.42), (0.5, 0.22), (0.88, 0.42), (1.0, 0.75)] {
    glow.add_color_stop(at, "rgb(255 196 64 / {opacity})")
  }

  isolated(pen, () => {
    pen.translate(0, camera.level_of(height))
    trace_edge(pen, camera.squash(), F64(height) * camera.upright())
    pen.fill_style = glow
    pen.fill()
  })

  pen.fill_style = "rgb(255 200 70 / 0.42)"
  trace_level_circle(pen, camera, 0.0, camera.level_of(height), rind.radius)
  pen.fill()
  pen.fill_style = "rgb(255 196 64 / 0.14)"
  trace_level_circle(pen, camera, 0.0, camera.level_of(0), rind.radius)
  pen.fill()
}

// A line round the rind at each end and each join. That of a wrong join is red.
fn paint_seams(pen: Pen, stack: [Piece], camera: Camera) {
  wrong = wrong_joins(stack)
  for place in 0..=stack.size {
    (color, width) = if wrong.has(place) {
      (red, 14.0)
    } else if place == 0 or place == stack.size {
      ("rgb(255 226 140 / 0.85)", 9.0)
    } else {
      ("rgb(255 226 140 / 0.25)", 5.0)
    }

    // Only the top's line shows all the way round, so that the others don't hide the bubbles.
    sweep = if place == stack.size { tau } else { tau / 2.0 }
    pen.begin_path()
    pen.ellipse(
      0,
      camera.level_of(place * slice_thickness),
      rind.radius,
      rind.radius * camera.squash(),
      0,
      0,
      sweep,
    )
    pen.stroke_style = color
    pen.line_width = width
    pen.stroke()
  }
}

fn paint_part(pen: Pen, part: Part, camera: Camera) {
  middle = camera.place_of(part, part.middle)
  ball = Circle { x: middle.x, y: middle.y, radius: F64(part.radius) }
  (inner, outer, edge) = if part.is_sheared() {
    ("rgb(255 190 160 / 0.55)", "rgb(226 52 38 / 0.85)", "#ff9c86")
  } else {
    ("rgb(255 253 235 / 0.9)", "rgb(255 190 60 / 0.72)", "#ffeeb0")
  }

  pen.begin_path()
  for point in camera.outline_of(part) { pen.line_to(point.x, point.y) }
  pen.close_path()
  pen.fill_style = round_gradient(pen, ball, -0.38, inner, outer)
  pen.fill()
  pen.stroke_style = edge
  pen.line_width = 6
  pen.stroke()

  if part.is_sheared_below() {
    paint_shear(pen, part, part.bottom, camera, "rgb(150 20 14 / 0.25)")
  }

  if part.is_sheared_above() {
    paint_shear(pen, part, part.top, camera, "rgb(150 20 14 / 0.75)")
  }

  if not part.is_sheared() {
    glint = Circle {
      x: ball.x - 0.4 * ball.radius,
      y: ball.y - 0.45 * ball.radius,
      radius: 0.12 * ball.radius,
    }

    paint_disc(pen, glint, "rgb(255 255 255 / 0.85)")
  }
}

// The flat side that a bubble has where it runs into a slice that it doesn't belong to.
fn paint_shear(pen: Pen, part: Part, height: Int, camera: Camera, color: Str) {
  middle = camera.place_of(part, height)
  trace_level_circle(
    pen,
    camera,
    middle.x,
    middle.y,
    F64(part.radius.pow(2) - (height - part.middle).pow(2)).sqrt(),
  )
  pen.fill_style = color
  pen.fill()
  pen.stroke()
}

fn trace_level_circle(pen: Pen, camera: Camera, x: F64, y: F64, radius: F64) {
  pen.begin_path()
  pen.ellipse(x, y, radius, radius * camera.squash(), 0, 0, tau)
}
