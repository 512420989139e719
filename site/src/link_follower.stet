// Takes in the gig of a link that's opened, and says how that went.
import router
import widgets/toasts
import ./address
import ./booking/flaws { booking_flaws }
import ./booking/puzzle { Booking }
import ./desk
import ./draft
import ./opening
import ./par_cache
import ./words { double_text, flaw_text }

// Once a link has been followed it leaves the address, so that a reload doesn't follow it again.
task follow_link {
  run while address.has_link
  restart on router.fragment()

  say_of_link.stop()
  if await take_in(address.linked) is some(reason) {
    say_of_link("{reason} Nothing was added.", :error, 0s)
  }

  address.clear_link()
}

// Only a toast with a button can be taken back, by stopping its caller. style.css hides the button.
action say_of_link(text: Text, kind: toasts.Kind, duration: Duration) {
  overlap if running

  _ = await toasts.show_with_button(text, "", kind: kind, duration: duration)
}

// Returns why not, if the gig is refused.
fn take_in(sent: Booking?) -> Text? {
  booking = sent else return "This link is cut short, or can't be read."
  if booking_flaws(booking).first() is some(flaw) {
    return "This link's gig breaks a rule. {flaw_text(booking.puzzle.model.cab(), flaw)}"
  }

  :playable(playable) =
    await par_cache.work_out(booking.puzzle) else return "This link's gig can't be finished."
  admission = desk.admit(booking.title, playable)
  opening.open_admitted(admission)
  if admission is :double(gig) { say_of_link(double_text(gig.title), :info, 10s) }
  if draft.current is not none {
    say_of_link("“{booking.title}” is open behind your draft. Cancel to see it.", :info, 10s)
  }

  none
}
