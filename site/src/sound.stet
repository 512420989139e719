// Plays notes through the browser's Web Audio.
import browser
import storage
import ./tune { Note, Voice }

live muted = storage.slot("muted", false)

pub live is_muted = @muted.value

// A browser allows sound only after a click or a key press, so this is made for the first note.
var audio: AudioContext? = none

pub fn toggle() { @muted.set(not @is_muted) }

pub fn play(notes: [Note]) {
  if @is_muted { return }
  if @audio is none and window.supports("AudioContext") { @audio = AudioContext() }
  context = @audio else return
  for note in notes { strike(context, note) }
}

// A voice's loudness, how many seconds it rings for, and the brightness that it starts with.
table timbre(voice: Voice) -> (F64, F64, F64) {
  :bass  => (0.35, 0.9, 900.0)
  :vibes => (0.08, 1.1, 1800.0)
  :thud  => (0.3, 0.14, 320.0)
}

// A bright tone that dulls as it fades sounds like something plucked or struck.
fn strike(context: AudioContext, note: Note) {
  (loudness, seconds, brightness) = timbre(note.voice)
  start = context.current_time + F64(note.delay_ms) / 1000.0
  end = start + seconds

  tone = OscillatorNode(
    context,
    frequency: note.frequency(),
    type: if note.voice is :vibes { :triangle } else { :sawtooth },
  )
  filter = BiquadFilterNode(context, type: :lowpass)
  filter.frequency.set_value_at_time(brightness, start)
  filter.frequency.exponential_ramp_to_value_at_time(note.frequency() * 1.5, start + seconds / 2.0)
  volume = GainNode(context, gain: 0.0)
  volume.gain.set_value_at_time(0.0, start)
  volume.gain.linear_ramp_to_value_at_time(loudness, start + 0.008)
  volume.gain.exponential_ramp_to_value_at_time(0.001, end)

  tone.connect(filter)
  filter.connect(volume)
  volume.connect(context.destination)
  tone.start(start)
  tone.stop(end)
}
