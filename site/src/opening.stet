// Brings a booked gig to the screen, which has to wait for its par.
import widgets/toasts
import ./address
import ./book
import ./booking/flaws { booking_flaws }
import ./booking/par { gig_of }
import ./booking/puzzle { Booking }
import ./desk { Admission }
import ./par_cache
import ./progress
import ./session

// A gig from the book, which opens once its par is known. A link goes before it.
var wanted: Booking? = book.find(progress.on_screen_id())?.booking

// This goes up with each gig that's admitted, which closes any dialog over the board.
pub var admissions = 0

// The title of a gig that's about to open.
pub live awaited: Text? = if address.linked is some(booking) and booking_flaws(booking).is_empty() {
  booking.title
} else {
  @wanted?.title
}

pub fn open_when_rated(booking: Booking) { @wanted = booking }

task open_wanted {
  run while not address.has_link
  restart on @wanted

  booking = @wanted else return
  if await par_cache.work_out(booking.puzzle) is :playable(playable) {
    @wanted = none
    session.pick(gig_of(booking.title, playable))
  } else {
    toasts.show("“{booking.title}” can't be finished.", kind: :error, duration: 0s)
    stop_waiting()
  }
}

pub fn stop_waiting() {
  if address.has_link { return address.clear_link() }
  @wanted = none
  progress.note_on_screen(session.gig, session.game)
}

// A new gig starts afresh, even if this tab was playing on in it after another had deleted it.
pub fn open_admitted(admission: Admission) {
  @wanted = none
  @admissions += 1
  match admission {
    :added(gig) => session.start(gig)
    :retitled(gig) | :double(gig) => session.pick(gig)
  }
}
