// The gig that's in the editor. It's kept for this tab alone, so two tabs can each have one.
import json { Json }
import page { Storage }
import extra/sortable
import widgets/toasts
import ./book { Entry }
import ./booking/changes { bass_within, free_start, in_cab, nearest_in, without }
import ./booking/flaws { Flaw, booking_flaws, puzzle_flaws }
import ./booking/link { code_for, id_for, read_code }
import ./booking/par { Playable }
import ./booking/puzzle { Booking, Model, Puzzle, Window }
import ./booking/report { Effect, Report }
import ./booking/reseat { reseat }
import ./desk
import ./gigs { Gig }
import ./opening
import ./par_cache
import ./rules/bass { Bass }
import ./rules/cast { Place, Rider, Who }
import ./rules/grid { Cell }
import ./words { double_text }

const draft_key = "draft"

// `replaces` is the id of the booked gig that's being edited.
pub data Draft { booking: Booking, replaces: Text? = none }

data Stored { code: Text, replaces: Text? = none }
Stored is Json { is_saved = true }

// Whether it changes more of a booked gig than its title.
pub fn Draft.starts_afresh(self) -> Bool { @replaces is some(id) and id != id_for(@booking.puzzle) }

pub var current: Draft? = read_draft()

pub var is_unsaved = false

pub var report = Report {}

// In a row's list of starts, the arrow keys and typing choose each start that they pass, which
// would shuffle everyone on the way. So each step of such a walk is a move from where it began,
// until the walk is settled or anything else changes the puzzle.
data Walk { who: Who, began: Puzzle }

var walk: Walk? = none

// The draft's puzzle and its par, if it can be saved.
pub live ready: Playable? = if @current?.booking is some(booking)
    and booking_flaws(booking).is_empty()
    and par_cache.rating_of(booking.puzzle) is some(:playable(playable)) {
  playable
} else {
  none
}

task find_par {
  restart on @current?.booking.puzzle

  puzzle = @current?.booking.puzzle else return
  if puzzle_flaws(puzzle).is_empty() { _ = await par_cache.work_out(puzzle) }
}

pub fn begin(gig: Gig) {
  keep(Draft { booking: Booking { title: gig.title, puzzle: Puzzle.of(gig.level) } })
}

pub fn revise(entry: Entry) { keep(Draft { booking: entry.booking, replaces: entry.id }) }

pub fn set_title(title: Str) {
  var next = @current else return
  next.booking.title = title
  keep(next)
}

pub fn change_cab(model: Model) {
  before = copy (@current else return).booking.puzzle
  after = in_cab(before, model)
  aboard = after.riders.map(rider => rider.who)
  left_out = before.riders.map(rider => rider.who).filter(who => not aboard.has(who))
  set_puzzle(after, :left_out(left_out))
}

pub fn set_window(window: Window) { change_puzzle(puzzle => puzzle.window = window) }

// Neither of these leaves the sidewalk, though they may pass through each other or a door.
pub fn place_bass(bass: Bass) {
  change_puzzle(puzzle => puzzle.bass = bass_within(puzzle.model.sidewalk(), bass))
}

pub fn place_furniture(cell: Cell) {
  change_puzzle(puzzle => puzzle.furniture.cell = nearest_in(puzzle.model.sidewalk(), cell))
}

// They go last on the list, with no choices yet.
pub fn add_rider(who: Who) {
  change_puzzle(puzzle => if free_start(puzzle, who) is some(start) {
    puzzle.riders.push(Rider { who, start, wishes: [] })
  })
}

pub fn remove_rider(who: Who) { change_puzzle(puzzle => puzzle = without(puzzle, who)) }

pub fn reorder_riders(move: sortable.Move<Who>) {
  change_puzzle(puzzle => move.apply(edit puzzle.riders, rider => rider.who))
}

pub fn set_wishes(who: Who, wishes: List<Place>) {
  change_puzzle(
    puzzle => for edit rider in puzzle.riders {
      if rider.who == who { rider.wishes = wishes }
    }
  )
}

pub fn drop_rider(who: Who, to: Place) { move_rider(who, to, none) }

// This is a step of the rider's walk, if they're on one.
pub fn choose_start(who: Who, to: Place) { move_rider(who, to, walk_of(who)) }

// A walk that's under way goes on.
pub fn begin_walk(who: Who) {
  if walk_of(who) is none {
    @walk = @current.map(it => Walk { who, began: it.booking.puzzle })
  }
}

pub fn settle_walk(who: Who) {
  if walk_of(who) is not none { @walk = none }
}

pub fn before_walk(who: Who) -> Puzzle? { walk_of(who)?.began }

fn walk_of(who: Who) -> Walk? {
  if @walk?.who == who { @walk } else { none }
}

fn move_rider(who: Who, to: Place, step_of: Walk?) {
  before = step_of?.began else copy (@current else return).booking.puzzle
  match reseat(before, before.position_of(who), to) {
    :moved(after, partner) => {
      effect = partner.map(at => Effect.traded(who, before.riders[at].who)) else :changed
      set_puzzle(after, effect, step_of: step_of)
    }
    :already_there if step_of is not none => set_puzzle(before, :changed, step_of: step_of)
    :already_there => note(:put_back)
    :refused(rider, place) => note(:refused(rider, place))
  }
}

pub fn save() {
  playable = @ready else return
  Draft { booking, replaces } = copy (@current else return)
  admission = desk.admit(booking.title, playable, replaces: replaces)
  opening.open_admitted(admission)
  if admission is :double(gig) { toasts.show(double_text(gig.title), duration: 10s) }
  close()
}

pub fn close() { keep(none) }

fn change_puzzle(change: fn(edit Puzzle)) {
  var puzzle = (@current else return).booking.puzzle
  change(edit puzzle)
  set_puzzle(puzzle, :changed)
}

fn set_puzzle(take puzzle: Puzzle, effect: Effect, step_of: Walk? = none) {
  var next = @current else return
  next.booking.puzzle = puzzle
  keep(next, effect: effect, step_of: step_of)
}

// Every change to the draft is made here. A change to the puzzle ends a walk, unless it's a step of
// it.
fn keep(next: Draft?, effect: Effect = :changed, step_of: Walk? = none) {
  note(if next == @current { :unchanged } else { effect })
  if next?.booking.puzzle != @current?.booking.puzzle { @walk = step_of }
  @current = next
  text = next.map(it => json.encode(Stored { code: code_for(it.booking), replaces: it.replaces }))
  @is_unsaved = not Storage.set(:session, draft_key, text)
}

fn note(effect: Effect) { @report = @report.after(effect) }

fn read_draft() -> Draft? {
  stored = try json.try_decode<Stored>(try Storage.get(:session, draft_key))
  booking = try read_code(stored.code)
  if not puzzle_flaws(booking.puzzle).all(can_be_shown) { return none }
  Draft { booking, replaces: stored.replaces }
}

// The flaws that a saved draft may have, since the editor couldn't show any other. It can no longer
// make a shared start, but an older draft may have one.
fn can_be_shown(flaw: Flaw) -> Bool {
  flaw is :furniture_in_swing | :bass_on_furniture | :bass_across_door
    or flaw is :shared_start(_, _, _) | :no_choice(_)
}
