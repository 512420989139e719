// The music that the player makes. Each move is the next note of a walking bass line, and each
// rider who scoots adds a note above it.
import ./rules/moves { Trial }

// The riders in a chain move this far apart, so that the eye and the ear can follow them.
pub const hop_ms = 130

pub type Voice = bass | vibes | thud

// A pitch is a MIDI number, so 60 is middle C.
pub data Note { voice: Voice, pitch: Int, delay_ms: Int = 0 }

// Six bars of a blues in F, and a scale that sits well over all of them.
const walk = [
  41, 45, 48, 47, 46, 50, 53, 52, 53, 51, 50, 48, 46, 50, 46, 47, 48, 52, 55, 49, 48, 46, 43, 40,
]

const scale = [65, 68, 70, 72, 75, 77, 80, 82, 84, 87]
const final_chord = [57, 63, 67, 72, 74, 79]

// `moves` is how many had been made before this one.
pub fn notes_for(trial: Trial, moves: Int, is_won: Bool) -> List<Note> {
  if not trial.is_done() {
    return [Note { voice: :thud, pitch: 40 }, Note { voice: :thud, pitch: 35, delay_ms: 110 }]
  }

  var notes = List<Note>()
  match trial.move {
    :carry(_) => notes.push(Note { voice: :bass, pitch: walk[moves % walk.size] })
    :swing(_) => notes.push(Note { voice: :thud, pitch: 47, delay_ms: 240 })
  }

  for turn, hop in trial.hops() {
    notes.push(Note {
      voice: :vibes,
      pitch: scale[hop.rider % scale.size],
      delay_ms: (turn + 1) * hop_ms,
    })
  }

  if is_won {
    notes.push(Note { voice: :bass, pitch: walk[0], delay_ms: 500 })
    for turn, pitch in final_chord {
      notes.push(Note { voice: :vibes, pitch, delay_ms: 500 + turn * 85 })
    }
  }

  notes
}

pub fn Note.frequency(self) -> F64 { 440.0 * 2.0.pow(F64(@pitch - 69) / 12.0) }
