// The booking desk, which admits a gig of the player's own to the book, or deletes one. A gig's
// best score and its moves go when it does.
import widgets/dialog
import ./book { Entry }
import ./booking/link { id_for }
import ./booking/par { Playable, gig_of }
import ./booking/puzzle { Booking }
import ./gigs { Gig }
import ./progress
import ./session

// Each has the gig as it now stands in the book, so a double has the title that was there already.
pub type Admission = added(Gig) | retitled(Gig) | double(Gig)

// `replaces` is the id of the gig that this is an edit of.
pub fn admit(title: Str, playable: Playable, replaces: Text? = none) -> Admission {
  book.refresh()
  (id, booking) = (id_for(playable.puzzle), Booking { title, puzzle: playable.puzzle })
  match book.find(id) {
    none => {
      add(id, booking, book.find(replaces))
      :added(gig_of(title, playable))
    }
    some(edited) if id == replaces => {
      _ = book.put(Entry { ..edited, booking })
      :retitled(gig_of(title, playable))
    }
    some(double) => {
      // There may be room for it by now.
      if book.is_unsaved(id) { _ = book.put(double) }
      :double(gig_of(double.booking.title, playable))
    }
  }
}

// A new gig goes last in the book, unless it takes the place of an earlier one.
fn add(id: Text, booking: Booking, earlier: Entry?) {
  proved require earlier?.id != id

  // A damaged gig may have left a score or some moves behind.
  progress.forget(id)
  if earlier is some(replaced) {
    book.replace(replaced.id, Entry { id, number: replaced.number, booking })
    if not book.still_has(replaced.id) { progress.forget(replaced.id) }
  } else {
    _ = book.put(Entry { id, number: book.next_number(), booking })
  }
}

pub action ask_to_delete(entry: Entry) {
  skip if running

  is_sure = await dialog.confirm(
    "Delete “{entry.booking.title}”?",
    detail: "Its best score and its moves go too.",
    accept: "Delete",
    is_destructive: true,
  )
  if not is_sure { return }
  book.remove(entry.id)
  progress.forget(entry.id)
  if session.gig.id() == entry.id { session.start(progress.first_unfinished()) }
}
