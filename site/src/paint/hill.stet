// The accident, as a picture of any moment in it: the cheese rolls down the hill, hits a rock, and
// its slices fly out over the grass.
import browser
import math { pi, tau }
import random
import ../rules/cheese { Cheese }
import ../rules/piece { Piece }
import ./pen { Circle, Pen, isolated, paint_disc, trace_circle }
import ./slab { paint_slab }
import ./slice { paint_end, rind }

pub const hill_width = 1600.0
pub const accident_seconds = 4.0

const hill_height = 640.0
const wheel_radius = 78.0
const start_x = 130.0
const crash_x = 640.0
const rolling_seconds = 2.0

// Where each slice comes to rest, from the furthest away to the nearest.
const landings: List<(F64, F64)> = [
  (1270.0, 536.0), (965.0, 542.0), (1440.0, 580.0), (1115.0, 588.0), (830.0, 594.0),
]

pub fn paint_accident(pen: Pen, cheese: Cheese, pieces: [Piece], seconds: F64) {
  pen.translate(-hill_width / 2.0, -hill_height / 2.0)
  for (x, y, size) in [(470.0, 215.0, 0.9), (1380.0, 250.0, 1.15), (980.0, 315.0, 0.6)] {
    paint_cloud(pen, x, y, size)
  }

  paint_ground(pen, "#d3e8b6", x => 430.0 + 32.0 * (x / 210.0).sin())
  paint_ground(pen, "#b3d784", x => 462.0 + 24.0 * (x / 170.0 + 2.0).sin())
  for (x, size) in [(1490.0, 1.0), (1555.0, 0.75), (1050.0, 0.55)] {
    paint_tree(pen, x, 492.0, size)
  }

  paint_ground(pen, "#86bb53", x => ground_at(x))
  paint_daisies(pen)
  paint_rock(pen, crash_x + 135.0)

  if seconds < rolling_seconds { return paint_rolling(pen, seconds / rolling_seconds) }
  for at, (x, y) in landings {
    flight_seconds = 0.7 + (x - crash_x) / 800.0
    paint_flying(
      pen,
      cheese,
      pieces[at],
      x,
      y,
      min(1.0, (seconds - rolling_seconds) / flight_seconds),
    )
  }
}

fn ground_at(x: F64) -> F64 { 365.0 - 135.0 * (pi * min(x / 860.0, 1.0)).cos() }

fn paint_ground(pen: Pen, color: Str, height_at: fn(F64) -> F64) {
  pen.begin_path()
  pen.move_to(0, hill_height)
  for step in 0..=80 {
    x = hill_width * F64(step) / 80.0
    pen.line_to(x, height_at(x))
  }

  pen.line_to(hill_width, hill_height)
  pen.fill_style = color
  pen.fill()
}

fn paint_cloud(pen: Pen, x: F64, y: F64, size: F64) {
  isolated(pen, () => {
    pen.translate(x, y)
    pen.scale(size, size)
    pen.begin_path()
    pen.round_rect(-85, -18, 170, 36, 18)
    trace_circle(pen, Circle { x: -28.0, y: -18.0, radius: 28.0 })
    trace_circle(pen, Circle { x: 18.0, y: -24.0, radius: 36.0 })
    pen.fill_style = "rgb(255 255 255 / 0.8)"
    pen.fill()
  })
}

fn paint_daisies(pen: Pen) {
  // The seed is fixed, so that they're in the same places in every frame.
  var rng = random.new(3)
  for _ in 0..46 {
    x = hill_width * rng.float().powi(2)
    y = ground_at(x) + 18.0 + (hill_height - ground_at(x) - 30.0) * rng.float()
    paint_disc(pen, Circle { x, y, radius: 5.0 }, "#f4f9e8")
    paint_disc(pen, Circle { x, y, radius: 2.2 }, "#f0c030")
  }
}

fn paint_tree(pen: Pen, x: F64, y: F64, size: F64) {
  isolated(pen, () => {
    pen.translate(x, y)
    pen.scale(size, size)
    pen.fill_style = "#8a6238"
    pen.fill_rect(-6, -60, 12, 80)
    paint_disc(pen, Circle { x: 24.0, y: -68.0, radius: 32.0 }, "#5c9a45")
    paint_disc(pen, Circle { x: -24.0, y: -68.0, radius: 32.0 }, "#6aa84e")
    paint_disc(pen, Circle { y: -100.0, radius: 38.0 }, "#74b256")
  })
}

fn paint_rock(pen: Pen, x: F64) {
  for (shift, width, height, color) in [
    (0.0, 46.0, 52.0, "#8f9397"), (-9.0, 33.0, 44.0, "#aeb2b4"),
  ] {
    pen.begin_path()
    pen.ellipse(x + shift, ground_at(x) + 12.0, width, height, 0, pi, tau)
    pen.fill_style = color
    pen.fill()
  }
}

// The middle of a wheel that touches the ground at `x`.
fn axle_at(x: F64) -> (F64, F64) {
  slope = (ground_at(x + 1.0) - ground_at(x)).atan()
  (x + wheel_radius * slope.sin(), ground_at(x) - wheel_radius * slope.cos())
}

fn paint_rolling(pen: Pen, progress: F64) {
  rolled = (crash_x - start_x) * progress.powi(3)
  (x, y) = axle_at(start_x + rolled)
  isolated(pen, () => {
    pen.translate(x, y)
    paint_disc(pen, Circle { x: -12.0, y: -3.0, radius: wheel_radius }, "#8e1d1a")
    pen.rotate(rolled / wheel_radius)
    pen.scale(wheel_radius / rind.radius, wheel_radius / rind.radius)
    paint_end(pen, :mild, 0)
  })
}

// A slice leaves the rock upright, tumbles once in the air, and lands flat at `x` and `y`.
fn paint_flying(pen: Pen, cheese: Cheese, piece: Piece, x: F64, y: F64, progress: F64) {
  (from_x, from_y) = axle_at(crash_x)
  now_x = from_x + (x - from_x) * progress
  leap = (300.0 + 0.7 * (x - crash_x)) * progress * (1.0 - progress)
  pen.begin_path()
  pen.ellipse(now_x + 4.0, y + 13.0, wheel_radius + 4.0, 0.42 * wheel_radius, 0, 0, tau)
  pen.fill_style = "rgb(20 50 10 / {0.25 * progress})"
  pen.fill()

  isolated(pen, () => {
    squash = 1.0 - 0.58 * progress
    pen.translate(now_x, from_y + (y - from_y) * progress - leap)
    pen.rotate(tau * progress)
    pen.scale(wheel_radius / rind.radius, wheel_radius / rind.radius)
    paint_slab(pen, cheese, :mild, piece, squash, 150.0 * (1.0 - squash * squash).sqrt())
  })
}
