// Flattens a stack on to the canvas, as seen from far away, so that a bubble is always a circle.
import math { tau }
import ../rules/xray { Part }

pub data Point { x: F64, y: F64 }

// `spin` is how far the cheese is turned, and `tilt` is how far above it the eye is, both in
// degrees. `focus` is the height that's in the middle of the picture.
pub data Camera { spin: F64 = 0.0, tilt: F64 = 20.0, focus: F64 = 0.0 }

const outline_points = 72

pub fn Camera.moved(self, spin: F64, tilt: F64) -> Camera {
  Camera { ..self, spin: (@spin + spin).floor_mod(360.0), tilt: (@tilt + tilt).clamp(5.0, 85.0) }
}

// How much a level circle is squashed, and how much a height is shortened.
pub fn Camera.squash(self) -> F64 { @tilt.to_radians().sin() }
pub fn Camera.upright(self) -> F64 { @tilt.to_radians().cos() }

// How far down the picture the cheese's axis is at this height.
pub fn Camera.level_of(self, height: Int) -> F64 { (@focus - F64(height)) * @upright() }

// Where the upright line through a part's middle is, at this height.
pub fn Camera.place_of(self, part: Part, height: Int) -> Point {
  angle = (F64(part.angle) + @spin).to_radians()
  Point {
    x: F64(part.distance) * angle.cos(),
    y: F64(part.distance) * angle.sin() * @squash() + @level_of(height),
  }
}

pub fn Camera.nearness(self, part: Part) -> F64 {
  angle = (F64(part.angle) + @spin).to_radians()
  F64(part.distance) * angle.sin() * @upright() + F64(part.bottom + part.top) / 2.0 * @squash()
}

// A part is convex, so its outline is made of its furthest point in each direction. That's where
// the whole bubble's would be, or if that has been cut off, on the rim of the cut.
pub fn Camera.outline_of(self, part: Part) -> List<Point> {
  middle = @place_of(part, part.middle)
  radius = F64(part.radius)
  List.filled_by(outline_points, step => {
    direction = tau * F64(step) / F64(outline_points)
    rise = (-radius * direction.sin() * @upright()).clamp(
      F64(part.bottom - part.middle),
      F64(part.top - part.middle),
    )
    (across, along) = (direction.cos(), direction.sin() * @squash())
    reach = max(0.0, radius * radius - rise * rise).sqrt() / across.hypot(along)
    Point {
      x: middle.x + reach * across,
      y: middle.y + reach * along * @squash() - rise * @upright(),
    }
  })
}
