// The game that's being played, and what the player can do to it.
import router
import ./rules/arrangement { Spot }
import ./rules/level { Label }
import ./rules/maker

const first_label = Label { level: :mild, batch: 1 }

pub live label = Label.from_code(router.query("cheese") else "") else first_label
pub live cheese = maker.make(@label)
pub live arrangement = maker.scatter(@label)

// The slices go by the letters of their spots, which say nothing about their order.
pub fn letter(spot: Spot) -> Text { "{Char(u8('A' + spot))}" }
