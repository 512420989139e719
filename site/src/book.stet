// The gigs that the player has booked, which are kept in the browser. Each has a key of its own,
// so that neither damage nor another tab's save can touch the rest.
import json { Json }
import page { Storage }
import storage
import ./booking/flaws { booking_flaws }
import ./booking/link { code_for, id_for, id_prefix, read_code }
import ./booking/puzzle { Booking }
import ./shelf

// An older gig has a lower `number`.
pub data Entry { key id: Text, number: Int, booking: Booking }

// There's no par here, since one from storage couldn't be trusted.
data Stored { number: Int, code: Text }
Stored is Json { is_saved = true }

// They're oldest first, and include those that the browser wouldn't save.
pub var entries = read_all()

live other_tabs = storage.watch(id_prefix, on.outside_change: refresh())

pub fn find(id: Str?) -> Entry? { @entries.first_where(entry => entry.id == id) }

pub fn is_unsaved(id: Str) -> Bool { shelf.is_held(id) }

// This asks the browser, since a tab that was asleep may not have heard of a change.
pub fn still_has(id: Str) -> Bool { shelf.get(id) is not none }

pub fn refresh() { @entries = read_all() }

pub fn next_number() -> Int {
  newest = @entries.last() else return 1

  // Only damage could make a number the largest that there is.
  newest.number.checked_add(1) else newest.number
}

// Adds a gig, or replaces the one with its id. Returns whether the browser saved it.
pub fn put(entry: Entry) -> Bool {
  claim result == (Storage.set(:local, entry.id, _) returned true)

  stored = Stored { number: entry.number, code: code_for(entry.booking) }
  is_saved = shelf.save_or_hold(entry.id, json.encode(stored))
  refresh()
  is_saved
}

// Puts a gig in place of another. A gig that's saved never gives way to one that a reload would
// lose, so then all that goes is what this tab held of the earlier one, such as a new title.
pub fn replace(earlier: Str, entry: Entry) {
  proved require entry.id != earlier

  shelf.drop_held(earlier)
  if put(entry) { remove(earlier) }
}

// A saved gig is removed only by `replace`, or once the player has said so. app.stet claims that.
pub fn remove(id: Str) {
  shelf.remove(id)
  refresh()
}

// Two tabs that book at the same moment may use the same number.
fn read_all() -> List<Entry> {
  shelf.keys_under(id_prefix).filter_map(read_entry).sorted_by(entry => (entry.number, entry.id))
}

fn read_entry(id: Str) -> Entry? {
  stored = try json.try_decode<Stored>(try shelf.get(id))
  booking = try read_code(stored.code)
  if not booking_flaws(booking).is_empty() or id_for(booking.puzzle) != id { return none }
  Entry { id, number: stored.number, booking }
}
