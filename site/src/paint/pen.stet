// What all of the pictures share. They're painted in the cheese's own units, from its middle.
import browser
import math { tau }
import ../rules/bubble { Hole }

pub type Pen = CanvasRenderingContext2D

pub data Circle { x: F64 = 0.0, y: F64 = 0.0, radius: F64 }

pub fn Circle.of(hole: Hole) -> Circle {
  angle = F64(hole.angle).to_radians()
  Circle {
    x: F64(hole.distance) * angle.cos(),
    y: F64(hole.distance) * angle.sin(),
    radius: F64(hole.radius_squared).sqrt(),
  }
}

// Wipes the canvas, and returns a pen for which it's `width` units across, with 0 in the middle.
pub fn fresh_pen(canvas: HTMLCanvasElement, width: F64) -> Pen? {
  pen = try canvas.get_context("2d")
  pen.reset_transform()
  pen.clear_rect(0, 0, canvas.width, canvas.height)
  pen.translate(F64(canvas.width) / 2.0, F64(canvas.height) / 2.0)
  pen.scale(F64(canvas.width) / width, F64(canvas.width) / width)
  pen
}

// Paints now, and again whenever the browser's graphics have been reset, which leaves every canvas
// blank. Any canvas needs this unless it's painted in every frame for as long as it shows.
pub fn keep_painted(canvas: HTMLCanvasElement, paint: later nonblocking fn()) {
  paint()
  canvas.on_contextrestored(_ => paint())
}

// Adds a circle to the path, without a line that joins it to the last shape.
pub fn trace_circle(pen: Pen, circle: Circle) {
  pen.move_to(circle.x + circle.radius, circle.y)
  pen.arc(circle.x, circle.y, circle.radius, 0, tau)
}

// Fills a circle with the pen's present style, which may be a gradient.
pub fn fill_circle(pen: Pen, circle: Circle) {
  pen.begin_path()
  trace_circle(pen, circle)
  pen.fill()
}

pub fn paint_disc(pen: Pen, circle: Circle, color: Str) {
  pen.fill_style = color
  fill_circle(pen, circle)
}

pub fn paint_ring(pen: Pen, circle: Circle, color: Str, width: F64) {
  pen.stroke_style = color
  pen.line_width = width
  pen.begin_path()
  trace_circle(pen, circle)
  pen.stroke()
}

// A gradient that fills a circle, from a point that's `lean` radii down and right of its middle.
pub fn round_gradient(
  pen: Pen,
  circle: Circle,
  lean: F64,
  inner: Str,
  outer: Str,
) -> CanvasGradient {
  Circle { x, y, radius } = circle
  gradient = pen.create_radial_gradient(x + lean * radius, y + lean * radius, 0, x, y, radius)
  gradient.add_color_stop(0, inner)
  gradient.add_color_stop(1, outer)
  gradient
}

// Runs `paint`, and then puts the pen's transform, clip and styles back as they were.
pub fn isolated(pen: Pen, paint: fn()) {
  pen.save()
  paint()
  pen.restore()
}
