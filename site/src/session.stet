// The game that's on the screen.
import ./gigs { gigs }
import ./rules/game { Game }
import ./rules/moves { Move }

pub var gig_index = 0
pub var game = Game(gigs[0].level)

// The rider whose preferences are numbered on the stage.
pub var singled_out: Int? = none

pub live gig = gigs[@gig_index]

pub fn play(move: Move) {
  if @game.is_won() { return }
  @singled_out = none
  _ = @game.play(move)
}

pub fn single_out(rider: Int?) { @singled_out = rider }

pub fn undo() { @game.undo() }

pub fn start(index: Int) {
  @gig_index = index
  @singled_out = none
  @game = Game(gigs[index].level)
}

pub fn restart() { start(@gig_index) }
