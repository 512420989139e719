// The game that's on the screen.
import ./gigs { gigs }
import ./progress
import ./rules/game { Game }
import ./rules/moves { Move, Trial }

// The riders in a chain move this far apart, so that the eye can follow them.
pub const hop_ms = 130

pub var gig_index = progress.first_unfinished()
pub var game = Game(gigs[@gig_index].level)

// The last move that was tried, whether or not it was canceled, and how many have been.
pub var latest: Trial? = none
pub var tries = 0

// A move that the player is pointing at, and hasn't made yet.
var considered: Move? = none

// The rider whose preferences are numbered on the stage.
pub var singled_out: Int? = none

pub live gig = gigs[@gig_index]

pub live preview: Trial? = if @considered is some(move) and not @game.is_won() {
  Trial { before: @game.position, move, outcome: @game.preview(move) }
} else {
  none
}

// The move that the stage and the caption are about.
pub live shown: Trial? = if @preview is none { @latest } else { @preview }

pub fn consider(move: Move?) { @considered = move }

pub fn single_out(rider: Int?) { @singled_out = rider }

pub fn play(move: Move) {
  if @game.is_won() { return }
  clear_marks()
  before = copy @game.position
  @latest = Trial { before, move, outcome: @game.play(move) }
  @tries += 1
  if @game.is_won() { progress.record(@gig, @game.moves()) }
}

pub fn undo() {
  clear_marks()
  @game.undo()
}

pub fn start(index: Int) {
  clear_marks()
  @gig_index = index
  @game = Game(gigs[index].level)
}

pub fn restart() { start(@gig_index) }

fn clear_marks() {
  @latest = none
  @considered = none
  @singled_out = none
}
