// The cheese maker, who blows bubbles at random until they make a cheese that passes the check.
import random { Rng }
import ./arrangement { Arrangement }
import ./bubble { Bubble, cheese_radius, cut_height, holes_in }
import ./cheese { Cheese, min_shared_holes }
import ./level { Label }
import ./piece { Cut, Face, Piece, SliceCount, notches }

// The smallest bubble is over two slices tall, so every bubble can be followed from cut to cut.
const min_radius = 130
const max_radius = 250

// These keep a face easy to read. `min_wall` is the cheese that's left around every bubble.
const min_hole_radius = 45
const max_holes = 9
const min_wall = 30

// This many bubbles go right through each inner slice, so that its two faces resemble each other.
const min_through_holes = 3

const max_attempts = 200
const tries_per_cut = 400

pub fn make(label: Label) -> Cheese {
  claim result.slice_count == label.level.slice_count

  var rng = random.new(label.seed())
  slice_count = label.level.slice_count
  for _ in 0..max_attempts {
    bubbles = blow_bubbles(slice_count, edit rng)
    if not can_be_followed(bubbles, slice_count) { continue }
    if Cheese.checked(slice_count, bubbles) is some(cheese) { return cheese }
  }

  panic("no cheese of this batch passed the check")
}

// The slices as they come to rest at the foot of the hill: in any order, at any turn, either way
// up.
pub fn scatter(label: Label) -> Arrangement {
  claim result.pieces.size == label.level.slice_count and result.stacked.is_empty()
  claim result.piles.is_empty()

  var rng = random.stream(label.seed(), 1)
  var pieces = List<Piece>()
  for slice in 0..label.level.slice_count {
    pieces.push(Piece { slice, turn: rng.below(notches), is_flipped: rng.chance(0.5) })
  }

  rng.shuffle(edit pieces)
  Arrangement.loose(pieces) else panic("shuffling lost a slice")
}

fn blow_bubbles(slice_count: SliceCount, edit rng: Rng) -> List<Bubble> {
  // The cuts nearest the rind have the least room, so they go first.
  var cuts: List<Cut> = []
  for cut in 1..slice_count { cuts.push(cut) }
  cuts.sort_by(cut => min(cut, slice_count - cut))

  var bubbles = List<Bubble>()
  for cut in cuts {
    wanted = min_shared_holes + rng.below(2)
    for _ in 0..tries_per_cut {
      if hole_count(bubbles, cut) >= wanted { break }
      bubble = bubble_through(cut, slice_count, edit rng) else continue
      if has_room(bubble, bubbles) and cuts.all(other => reads_well(bubble, bubbles, other)) {
        bubbles.push(bubble)
      }
    }
  }

  bubbles
}

// A random bubble that crosses this cut, or none if that one would come too near an end.
fn bubble_through(cut: Cut, slice_count: SliceCount, edit rng: Rng) -> Bubble? {
  radius = rng.between(min_radius, max_radius)
  height = cut_height(cut) + rng.between(1 - radius, radius - 1)
  margin = radius + min_wall
  if height < margin or height > cut_height(slice_count) - margin { return none }

  // The square root spreads the bubbles evenly, where they'd otherwise crowd the middle.
  reach = cheese_radius - margin - min_wall
  distance = (F64(reach) * rng.float().sqrt()).to_int_clamped(0, reach)
  Bubble { angle: rng.below(360), distance, height, radius }
}

fn has_room(bubble: Bubble, bubbles: [Bubble]) -> Bool {
  bubbles.all(other => gap_between(bubble, other) >= F64(min_wall))
}

fn gap_between(a: Bubble, b: Bubble) -> F64 {
  cosine = F64(a.angle - b.angle).to_radians().cos()
  across_squared =
    F64(a.distance.pow(2) + b.distance.pow(2)) - F64(2 * a.distance * b.distance) * cosine
  (across_squared + F64((a.height - b.height).pow(2))).sqrt() - F64(a.radius + b.radius)
}

// Whether this cut would get neither a pinprick nor a crowd from the new bubble.
fn reads_well(bubble: Bubble, bubbles: [Bubble], cut: Cut) -> Bool {
  hole = bubble.hole_in(Face { cut }) else return true
  hole.radius_squared >= min_hole_radius.pow(2) and hole_count(bubbles, cut) < max_holes
}

fn can_be_followed(bubbles: [Bubble], slice_count: SliceCount) -> Bool {
  for cut in 2..slice_count {
    from_below = bubbles.filter(bubble => bubble.hole_in(Face { cut: cut - 1 }) is not none)
    if hole_count(from_below, cut) < min_through_holes { return false }
  }

  true
}

fn hole_count(bubbles: [Bubble], cut: Cut) -> Int { holes_in(bubbles, Face { cut }).size }
