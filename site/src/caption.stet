// The words above the board, which say what's on it and what to try next.
import ./names { letter, name_of }
import ./paint/slice { is_rind }
import ./play
import ./rules/bubble { unmatched_count }
import ./rules/hint { Hint }
import ./rules/piece { Piece }

pub view Caption() {
  <div class="caption" role="status">
    <h2 class.long={play.in_hand.size > 6}>{@heading}</h2>
    <p>
      {if play.last_hint is some(hint) { describe_hint(hint) } else { @advice }}
    </p>
  </div>
}

live heading = match (play.held, play.below) {
  (some(_), some(below)) => "{name_of(play.in_hand)} over slice {letter(below)}"
  (some(_), none) => "{name_of(play.in_hand)} on the board"
  (none, some(top)) => "Slice {letter(top)} is on top"
  (none, none) => "Pick up a slice"
}

// Of a pile in hand, only the bottom slice matters here.
live advice = match (play.piece_at(play.in_hand.first()), play.piece_at(play.below)) {
  (none, none) => "Any slice can go first. The easiest start is an end, with its wax down."
  (some(_), none) => "This one goes at the bottom. Flip it if you like, so that holes face up."
  (_, some(below)) if is_rind(play.cheese, below.top()) => describe_wax()
  (none, some(_)) => "Look for a slice with the same holes, a little larger or smaller."
  (some(held), some(below)) => describe_join(below, held)
}

fn describe_hint(hint: Hint) -> Text {
  match hint {
    :start(end) => "Slice {letter(end)} is an end, so it can go first."
    :join(upper, lower) => "Slice {letter(upper)} goes on slice {letter(lower)}, like this."
  }
}

// Turning the stack over helps only while nothing is stacked on the wax.
fn describe_wax() -> Text {
  if play.is_held_stacked and play.below is some(end) {
    "Nothing fits on wax. Slice {letter(end)} belongs on top, or wax down at the bottom."
  } else {
    "Nothing fits on wax. Flip that slice, or turn the stack over."
  }
}

fn describe_join(below: Piece, held: Piece) -> Text {
  underside = play.cheese.holes(held.underside())
  if underside.is_empty() { return "Its underside is wax. Flip it over." }
  if not play.label.level.has_lights {
    return "Each dark ring should fit a blue hole. Drag to turn it, flip it, or try another."
  }

  holes = play.cheese.holes(below.top())
  met = holes.size - unmatched_count(holes, underside)
  if met == holes.size {
    "All {met} holes meet. It fits!"
  } else {
    "{met} of {holes.size} holes meet. Drag to turn it, flip it, or try another."
  }
}
