// The album in the browser's storage, which every tab shares.
import storage
import ./play
import ./rules/album { Album, read_album }
import ./rules/game { Game }

live slot =
  storage.slot("album", Album {}, from_text: read_album, on.outside_change: play.follow_other_tab())

pub live album = @slot.value

// A tab can miss another's save, or hear of it late. If it has, it follows that tab before this
// returns, which may change the game, what's in hand and Undo's steps.
pub fn catch_up() { @slot.read_again() }

pub fn save(take played: Game) { @slot.change(it => it.keep(played)) }
