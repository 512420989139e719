// The booking desk, where a gig of the player's own is taken in and opened.
import browser
import router
import widgets/dialog
import widgets/toasts
import ./book { Entry }
import ./booking/flaws { booking_flaws }
import ./booking/link { code_for, id_for, read_code }
import ./booking/par { Playable }
import ./booking/puzzle { Booking }
import ./draft
import ./gigs { Gig }
import ./pars
import ./progress
import ./session
import ./words { flaw_text }

const link_prefix = "gig="

// A gig from the book, which opens once its par is known.
var wanted: Booking? = book.find(progress.on_screen_id())?.booking

// This goes up with each gig that's admitted, which closes any dialog over the board.
pub var admissions = 0

// A link may have been cut short anywhere.
live has_link = router.fragment().starts_with(link_prefix)
  or (not router.fragment().is_empty() and link_prefix.starts_with(router.fragment()))

live linked: Booking? = read_code(router.fragment().strip_prefix(link_prefix) else "")

// The title of a gig that's about to open.
pub live awaited: Text? = if @linked is some(booking) and booking_flaws(booking).is_empty() {
  booking.title
} else {
  @wanted?.title
}

pub fn full_link(booking: Booking) -> Text { "{window.origin}/#{link_prefix}{code_for(booking)}" }

// Once a link has been followed it leaves the address, so that a reload doesn't follow it again.
task follow_link {
  run while @has_link
  restart on router.fragment()

  say_of_link.stop()
  if await take_in(@linked) is some(reason) {
    say_of_link("{reason} Nothing was added.", :error, 0s)
  }

  router.replace("/")
}

// Only a toast with a button can be taken back, by stopping its caller. style.css hides the button.
action say_of_link(text: Text, kind: toasts.Kind, duration: Duration) {
  overlap if running

  _ = await toasts.show_with_button(text, "", kind: kind, duration: duration)
}

// Returns why not, if the gig is refused.
fn take_in(sent: Booking?) -> Text? {
  booking = sent else return "This link is cut short, or can't be read."
  if booking_flaws(booking).first() is some(flaw) {
    return "This link's gig breaks a rule. {flaw_text(booking.puzzle.model.cab(), flaw)}"
  }

  :playable(playable) =
    await pars.work_out(booking.puzzle) else return "This link's gig can't be finished."
  if admit(booking.title, playable) is some(notice) { say_of_link(notice, :info, 10s) }
  if draft.current is not none {
    say_of_link("“{booking.title}” is open behind your draft. Cancel to see it.", :info, 10s)
  }

  none
}

pub fn open(booking: Booking) { @wanted = booking }

task open_wanted {
  run while not @has_link
  restart on @wanted

  booking = @wanted else return
  if await pars.work_out(booking.puzzle) is :playable(playable) {
    @wanted = none
    session.pick(gig_of(booking.title, playable))
  } else {
    toasts.show("“{booking.title}” can't be finished.", kind: :error, duration: 0s)
    stop_waiting()
  }
}

pub fn stop_waiting() {
  if @has_link { return router.replace("/") }
  @wanted = none
  progress.note_on_screen(session.gig, session.game)
}

// Puts a gig in the book, in place of the one with the id `replaces`, and opens it. If it's a
// double, this returns what to tell the player.
pub fn admit(title: Str, playable: Playable, replaces: Text? = none) -> Text? {
  @wanted = none
  @admissions += 1
  book.refresh()
  id = id_for(playable.puzzle)
  (same, replaced) = (book.find(id), book.find(replaces))
  if same is some(double) and id != replaces {
    open_double(double, playable)
    return "You already have this gig, as “{double.booking.title}”."
  }

  // A damaged gig may have left a score or some moves behind.
  if same is none { progress.forget(id) }
  booking = Booking { title, puzzle: playable.puzzle }
  entry = Entry { id, number: replaced?.number else book.next_number(), booking }
  if replaced is some(earlier) and earlier.id != id {
    book.replace(earlier.id, entry)
    if not book.still_has(earlier.id) { progress.forget(earlier.id) }
  } else {
    _ = book.put(entry)
  }

  gig = gig_of(title, playable)
  if same is none { session.start(gig) } else { session.pick(gig) }
  none
}

fn open_double(entry: Entry, playable: Playable) {
  if book.is_unsaved(entry.id) { _ = book.put(entry) }
  session.pick(gig_of(entry.booking.title, playable))
}

pub action ask_to_delete(entry: Entry) {
  skip if running

  is_sure = await dialog.confirm(
    "Delete “{entry.booking.title}”?",
    detail: "Its best score and its moves go too.",
    accept: "Delete",
    is_destructive: true,
  )
  if not is_sure { return }
  book.remove(entry.id)
  progress.forget(entry.id)
  if session.gig.id() == entry.id { session.start(progress.first_unfinished()) }
}

pub fn gig_of(title: Str, playable: Playable) -> Gig {
  claim result.level == playable.puzzle.level() and result.par == playable.par
  claim result.id() == id_for(playable.puzzle)

  Gig {
    title,
    tip: "To edit or share this gig, see the set list.",
    farewell: "Whoever booked this cab has some explaining to do.",
    par: playable.par,
    level: playable.puzzle.level(),
    booked_as: id_for(playable.puzzle),
  }
}
