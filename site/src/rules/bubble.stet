// The bubbles in a cheese, and the holes that a knife makes of them.
//
// Every measure is a whole number, and a place is given by its angle and its distance from the
// cheese's axis. That makes turning, flipping and cutting exact, with nothing ever rounded.
import ./piece { Cut, Face, max_slices, notch_degrees }

pub const cheese_radius = 1000
pub const slice_thickness = 120

// Degrees clockwise from three o'clock, as seen from above.
pub type Angle = Int where 0 <= it < 360
pub type Distance = Int where 0 <= it <= cheese_radius
pub type Height = Int where 0 <= it <= max_slices * slice_thickness
pub type Radius = Int where 1 <= it <= cheese_radius
pub type RadiusSquared = Int where 1 <= it <= cheese_radius * cheese_radius

pub data Bubble { angle: Angle, distance: Distance, height: Height, radius: Radius }
pub data Hole { angle: Angle, distance: Distance, radius_squared: RadiusSquared }

pub fn cut_height(cut: Cut) -> Height { cut * slice_thickness }

// The hole that this bubble leaves in a face, if it reaches that far.
pub fn Bubble.hole_in(self, face: Face) -> Hole? {
  spec gap = face.cut * slice_thickness - @height
  claim (result is none) == (gap <= -@radius or gap >= @radius)

  // The hole's rim is on the bubble's surface, and its middle is in line with the bubble's.
  claim if result is some(hole) {
    hole.radius_squared + gap * gap == @radius * @radius
      and hole.distance == @distance
      and hole.angle == seen_angle(@angle, face)
  }

  rise = (cut_height(face.cut) - @height).abs()
  if rise >= @radius { return none }
  Hole {
    angle: seen_angle(@angle, face),
    distance: @distance,
    radius_squared: @radius * @radius - rise * rise,
  }
}

// Where an angle of the uncut cheese appears, in a face that has been flipped and turned.
// sections.stet proves that this is where a real flip and a real turn would leave it.
pub fn seen_angle(angle: Angle, face: Face) -> Angle {
  unturned = if face.is_mirrored { 360 - angle } else { angle }
  (unturned + face.turn * notch_degrees) % 360
}

// No hole is stored anywhere. Each is worked out from the bubbles whenever it's needed.
pub fn holes_in(bubbles: [Bubble], face: Face) -> List<Hole> {
  claim every hole in result { bubbles.any(bubble => bubble.hole_in(face) == hole) }
  claim every bubble in bubbles {
    if bubble.hole_in(face) is some(hole) { result.has(hole) }
  }

  bubbles.filter_map(bubble => bubble.hole_in(face))
}

// Whether someone could take one hole for the other: they're in about the same place, and neither
// has more than one and a half times the other's area.
pub fn Hole.looks_like(self, other: Hole) -> Bool {
  claim if self == other { result }
  claim result
    == (-50 <= @distance - other.distance <= 50
      and (any degrees in -7..=7 { (@angle + degrees - other.angle) % 360 == 0 })
      and 2 * max(@radius_squared, other.radius_squared)
        <= 3 * min(@radius_squared, other.radius_squared))

  (@distance - other.distance).abs() <= 50
    and degrees_apart(@angle, other.angle) <= notch_degrees / 2
    and 2 * @radius_squared <= 3 * other.radius_squared
    and 2 * other.radius_squared <= 3 * @radius_squared
}

pub fn degrees_apart(a: Angle, b: Angle) -> Int {
  apart = (a - b).abs()
  min(apart, 360 - apart)
}

pub fn Hole.has_match(self, others: [Hole]) -> Bool { others.any(other => @looks_like(other)) }

// How many of these holes plainly have no match among the others.
pub fn unmatched_count(holes: [Hole], others: [Hole]) -> Int {
  claim result == holes.count(hole => others.all(other => not hole.looks_like(other)))

  holes.count(hole => not hole.has_match(others))
}
