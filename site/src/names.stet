// What the page calls a slice or a pile.
import ./rules/arrangement { Spot }

// The slices go by the letters of their spots, which say nothing about their order.
pub fn letter(spot: Spot) -> Text { "{Char(u8('A' + spot))}" }

// The name of a slice, or of a pile whose spots are given from the bottom up.
pub fn name_of(spots: [Spot]) -> Text {
  if spots is [spot] { "Slice {letter(spot)}" } else { "Pile {spots.map(letter).join("-")}" }
}
