// The game that's on the screen.
import ./gigs { gigs }
import ./rules/game { Game }
import ./rules/moves { Move }

pub var gig_index = 0
pub var game = Game(gigs[0].level)

pub live gig = gigs[@gig_index]

pub fn play(move: Move) {
  if @game.is_won() { return }
  _ = @game.play(move)
}

pub fn undo() { @game.undo() }

pub fn start(index: Int) {
  @gig_index = index
  @game = Game(gigs[index].level)
}

pub fn restart() { start(@gig_index) }
