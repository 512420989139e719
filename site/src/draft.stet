// The gig that's in the editor. It's kept for this tab alone, so two tabs can each have one.
import json { Json }
import page { Storage }
import widgets/toasts
import ./book { Entry }
import ./booking/changes { bass_within, free_start, in_cab, nearest_in }
import ./booking/flaws { Flaw, booking_flaws, puzzle_flaws }
import ./booking/link { code_for, id_for, read_code }
import ./booking/par { Playable }
import ./booking/puzzle { Booking, Model, Puzzle }
import ./booking/reseat { reseat }
import ./desk
import ./gigs { Gig }
import ./opening
import ./pars
import ./rules/bass { Bass }
import ./rules/cast { Place, Rider, Who }
import ./rules/grid { Cell }
import ./words { double_text }

const draft_key = "draft"

// `replaces` is the id of the booked gig that's being edited.
pub data Draft { booking: Booking, replaces: Text? = none }

data Stored { code: Text, replaces: Text? = none }
Stored is Json { is_saved = true }

// Whether it changes more of a booked gig than its title.
pub fn Draft.starts_afresh(self) -> Bool { @replaces is some(id) and id != id_for(@booking.puzzle) }

pub var current: Draft? = read_draft()

pub var is_unsaved = false

// This goes up with each change to the puzzle, even one that takes back the last.
pub var revision = 0

// Whoever the latest change left out, because the new cab had no room for them.
pub var left_out = List<Who>()

// The two who traded places in the latest change, with the one who was moved first.
pub var traded: (Who, Who)? = none

// If the latest drop in the cabin was refused, who it would have put where.
pub var misplaced: (Who, Place)? = none

// The draft's puzzle and its par, if it can be saved.
pub live ready: Playable? = if @current?.booking is some(booking)
    and booking_flaws(booking).is_empty()
    and pars.rating_of(booking.puzzle) is some(:playable(playable)) {
  playable
} else {
  none
}

task find_par {
  restart on @current?.booking.puzzle

  puzzle = @current?.booking.puzzle else return
  if puzzle_flaws(puzzle).is_empty() { _ = await pars.work_out(puzzle) }
}

pub fn begin(gig: Gig) {
  keep(Draft { booking: Booking { title: gig.title, puzzle: Puzzle.of(gig.level) } })
}

pub fn revise(entry: Entry) { keep(Draft { booking: entry.booking, replaces: entry.id }) }

pub fn set_title(title: Str) {
  var next = @current else return
  next.booking.title = title
  keep(next)
}

pub fn set_puzzle(take puzzle: Puzzle) {
  var next = @current else return
  next.booking.puzzle = puzzle
  keep(next)
}

pub fn change_cab(model: Model) {
  before = copy (@current else return).booking.puzzle
  after = in_cab(before, model)
  set_puzzle(after)
  aboard = after.riders.map(rider => rider.who)
  @left_out = before.riders.map(rider => rider.who).filter(who => not aboard.has(who))
}

// Neither of these leaves the sidewalk, though they may pass through each other or a door.
pub fn place_bass(bass: Bass) {
  var puzzle = (@current else return).booking.puzzle
  puzzle.bass = bass_within(puzzle.model.sidewalk(), bass)
  set_puzzle(puzzle)
}

pub fn place_furniture(cell: Cell) {
  var puzzle = (@current else return).booking.puzzle
  puzzle.furniture.cell = nearest_in(puzzle.model.sidewalk(), cell)
  set_puzzle(puzzle)
}

// They go last on the list, with no choices yet.
pub fn add_rider(who: Who) {
  var puzzle = (@current else return).booking.puzzle
  start = free_start(puzzle, who) else return
  puzzle.riders.push(Rider { who, start, wishes: [] })
  set_puzzle(puzzle)
}

pub fn set_rider(changed: Rider) {
  var puzzle = (@current else return).booking.puzzle
  puzzle.riders = puzzle.riders.map(rider => if rider.who == changed.who { changed } else { rider })
  set_puzzle(puzzle)
}

pub fn move_rider(who: Who, to: Place) {
  before = copy (@current else return).booking.puzzle
  match reseat(before, before.position_of(who), to) {
    :moved(after, partner) => {
      set_puzzle(after)
      @traded = partner.map(at => (who, before.riders[at].who))
    }
    :already_there => @misplaced = none
    :refused(rider, place) => @misplaced = (rider, place)
  }
}

pub fn save() {
  playable = @ready else return
  Draft { booking, replaces } = copy (@current else return)
  admission = desk.admit(booking.title, playable, replaces: replaces)
  opening.open_admitted(admission)
  if admission is :double(gig) { toasts.show(double_text(gig.title), duration: 10s) }
  close()
}

pub fn close() { keep(none) }

fn keep(next: Draft?) {
  if next != @current { @traded = none }
  if next?.booking.puzzle != @current?.booking.puzzle { @revision += 1 }
  @current = next
  @left_out = []
  @misplaced = none
  text = next.map(it => json.encode(Stored { code: code_for(it.booking), replaces: it.replaces }))
  @is_unsaved = not Storage.set(:session, draft_key, text)
}

fn read_draft() -> Draft? {
  stored = try json.try_decode<Stored>(try Storage.get(:session, draft_key))
  booking = try read_code(stored.code)
  if not puzzle_flaws(booking.puzzle).all(can_be_made) { return none }
  Draft { booking, replaces: stored.replaces }
}

// The editor never offers what would make any other flaw, and couldn't show it.
fn can_be_made(flaw: Flaw) -> Bool {
  flaw is :furniture_in_swing | :bass_on_furniture | :bass_across_door
    or flaw is :shared_start(_, _, _) | :no_choice(_)
}
