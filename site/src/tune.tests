import ./gigs { gigs }
import ./helpers/playing { moves_of }
import ./rules/game { Game }

expect Note { voice: :bass, pitch: 45 }.frequency() == 110.0

fn voices(gig: Int, route: Str) -> List<Voice> {
  var game = Game(gigs[gig].level), notes = List<Note>()
  for move in moves_of(gigs[gig].level, route) {
    (before, moves) = (copy game.position, game.moves())
    trial = Trial { before, move, outcome: game.play(move) }
    notes = notes_for(trial, moves, game.is_won())
  }

  notes.map(note => note.voice)
}

test "each rider in a chain is heard, unless the move is canceled" {
  expect voices(1, "W>N") == [:bass, :vibes, :vibes, :vibes]
  expect voices(4, "WW>N") == [:thud, :thud]
}
