// The game's few sounds, which are made as they're needed.
import browser
import storage

pub type Sound = tick | flip | thud | fanfare | groan

// A note slides from one pitch to another as it dies away.
pub data Note { from_hertz: F64, to_hertz: F64, seconds: F64, volume: F64, delay: F64 = 0.0 }

live muted = storage.slot("muted", false, shows_notice: false)
pub live is_muted = @muted.value

// A browser allows sound only after a click or a key press, so this is made for the first note.
var audio: AudioContext? = none

// Every sound leaves through this, so that a test can listen.
pub port Speaker {
  start(notes: [Note])
}

pub fn toggle() { @muted.set(not @is_muted) }

pub fn make(sound: Sound) {
  if @is_muted { return }
  Speaker.start(notes_of(sound))
}

fn notes_of(sound: Sound) -> List<Note> {
  match sound {
    :tick => [Note { from_hertz: 900.0, to_hertz: 600.0, seconds: 0.03, volume: 0.05 }]
    :flip => [Note { from_hertz: 220.0, to_hertz: 520.0, seconds: 0.2, volume: 0.1 }]
    :thud => [Note { from_hertz: 190.0, to_hertz: 70.0, seconds: 0.18, volume: 0.3 }]
    :fanfare => tune([392.0, 523.25, 659.25, 783.99, 1046.5], 0.11)
    :groan => tune([311.13, 246.94], 0.22)
  }
}

// A tune waits for the cheese to begin to clear.
fn tune(pitches: [F64], beat: F64) -> List<Note> {
  List.filled_by(pitches.size, at => Note {
    from_hertz: pitches[at],
    to_hertz: pitches[at],
    seconds: 0.7,
    volume: 0.13,
    delay: 0.5 + beat * F64(at),
  })
}

pub data BrowserSpeaker {}

pub BrowserSpeaker is Speaker {
  fn start(self, notes: [Note]) { play_aloud(notes) }
}

fn play_aloud(notes: [Note]) {
  if @audio is none and window.supports("AudioContext") { @audio = AudioContext() }
  context = @audio else return
  for note in notes { schedule(context, note) }
}

fn schedule(context: AudioContext, note: Note) {
  start = context.current_time + note.delay
  end = start + note.seconds
  tone = OscillatorNode(context, type: :triangle)
  tone.frequency.set_value_at_time(note.from_hertz, start)
  tone.frequency.exponential_ramp_to_value_at_time(note.to_hertz, end)
  volume = GainNode(context)
  volume.gain.set_value_at_time(note.volume, start)
  volume.gain.exponential_ramp_to_value_at_time(0.001, end)
  tone.connect(volume)
  volume.connect(context.destination)
  tone.start(start)
  tone.stop(end)
}
