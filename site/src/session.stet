// The game that's on the screen.
import ./gigs { Gig, gigs }
import ./progress
import ./rules/game { Game }
import ./rules/moves { Move, Trial }
import ./rules/solver { Advice, Search }
import ./sound
import ./tune { notes_for }

// A search for a hint lets the page draw after looking at this many.
const positions_at_a_time = 200

pub var gig = progress.opening_gig()
pub var game = progress.kept_game(@gig)

// The run that Restart cleared, for as long as Undo can bring it back.
pub var cleared: Game? = none

// The last move that was tried, whether or not it was canceled.
pub var latest: Trial? = none

// This goes up with each move that's tried, each undo, each restart and each gig that's opened.
pub var revision = 0

// A move that the player is pointing at, and hasn't made yet.
var considered: Move? = none

// The rider whose preferences are numbered on the stage.
pub var singled_out: Int? = none

// The hint, from when it's found until the next move.
pub var advice: Advice? = none

// Which of the twelve is on the screen, if it's one of them.
pub live gig_index: Int? = gigs.find_where(listed => listed.id() == @gig.id())

pub live can_undo = @game.moves() > 0 or @cleared is not none

pub live hinted: Move? = if @advice is some(:route(moves)) { moves.first() } else { none }

// Pointing at another move puts the hint aside for the moment.
pub live shows_advice = @advice is not none and (@considered is none or @considered == @hinted)

pub live preview: Trial? = look_ahead(if @considered is none { @hinted } else { @considered })

// The move that the stage and the caption are about.
pub live shown: Trial? = if @preview is none { @latest } else { @preview }

fn look_ahead(candidate: Move?) -> Trial? {
  move = try candidate
  if @game.is_won() { return none }
  Trial { before: @game.position, move, outcome: @game.preview(move) }
}

pub fn consider(move: Move?) { @considered = move }

pub fn single_out(rider: Int?) { @singled_out = rider }

pub fn play(move: Move) {
  if @game.is_won() { return }
  begin_revision()
  (before, moves) = (copy @game.position, @game.moves())
  trial = Trial { before, move, outcome: @game.play(move) }
  @latest = trial
  if trial.is_done() {
    @cleared = none
    progress.keep(@gig, @game)
  }

  if @game.is_won() { progress.record(@gig, @game) }
  sound.play(notes_for(trial, moves, @game.is_won()))
}

pub fn undo(moves: Int = 1) {
  begin_revision()
  if not @can_undo { return }
  if @cleared.take() is some(run) {
    @game = run
  } else {
    for _ in 0..moves { @game.undo() }
  }

  progress.keep(@gig, @game)
}

pub fn start(chosen: Gig) {
  begin_revision()
  @cleared = none
  @gig = chosen
  @game = progress.kept_game(@gig)
  progress.note_on_screen(@gig, @game)
}

pub fn is_playing(id: Str) -> Bool { id == @gig.id() and not @game.is_won() }

// Picking the gig that's being played leaves its board alone, whatever another tab has saved.
pub fn pick(chosen: Gig) {
  if is_playing(chosen.id()) { @gig = chosen } else { start(chosen) }
}

pub fn restart() {
  begin_revision()
  if @game.moves() == 0 { return }
  if not @game.is_won() { @cleared = @game }
  @game = Game(@gig.level)
  progress.keep(@gig, @game)
}

pub action seek_advice() {
  skip if running

  if @game.is_won() { return }
  @latest = none
  @considered = none
  var search = Search(@game)
  while @advice is none {
    @advice = search.advance(positions_at_a_time)
    if @advice is none { await sleep(1ms) }
  }
}

fn begin_revision() {
  @revision += 1
  seek_advice.stop()
  @advice = none
  @latest = none
  @considered = none
  @singled_out = none
}
