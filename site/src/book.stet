// The gigs that the player has booked, which are kept in the browser. Each has a key of its own,
// so that neither damage nor another tab's save can touch the rest.
import json { Json }
import page { Storage }
import storage
import ./booking/flaws { booking_flaws }
import ./booking/link { code_for, id_for, id_prefix, read_code }
import ./booking/puzzle { Booking }

// An older gig has a lower `number`.
pub data Entry { key id: Text, number: Int, booking: Booking }

// There's no par here, since one from storage couldn't be trusted.
data Stored { number: Int, code: Text }
Stored is Json { is_saved = true }

var saved = read_all()

// Gigs that the browser wouldn't save. They last until a reload, and each hides any saved gig that
// has its id.
var unsaved = Map<Text, Entry>()

live other_tabs = storage.watch(id_prefix, on.outside_change: refresh())

// They're oldest first. Two tabs that book at the same moment may use the same number.
pub live entries = (
  @saved.filter(entry => not @unsaved.has(entry.id)) + @unsaved.values()
).sorted_by(entry => (entry.number, entry.id))

pub fn find(id: Str) -> Entry? { @entries.first_where(entry => entry.id == id) }

pub fn is_unsaved(id: Str) -> Bool { @unsaved.has(id) }

// This asks the browser, since a tab that was asleep may not have heard of a change.
pub fn still_has(id: Str) -> Bool { is_unsaved(id) or Storage.get(:local, id) is not none }

pub fn refresh() { @saved = read_all() }

pub fn next_number() -> Int {
  newest = @entries.last() else return 1

  // Only damage could make a number the largest that there is.
  newest.number.checked_add(1) else newest.number
}

// Adds a gig, or replaces the one with its id. Returns whether the browser saved it.
pub fn put(entry: Entry) -> Bool {
  claim result == (Storage.set(:local, entry.id, _) returned true)

  stored = Stored { number: entry.number, code: code_for(entry.booking) }
  is_saved = Storage.set(:local, entry.id, json.encode(stored))
  if is_saved { _ = @unsaved.swap_remove(entry.id) } else { @unsaved[entry.id] = entry }
  refresh()
  is_saved
}

pub fn remove(id: Str) {
  _ = Storage.set(:local, id, none)
  remove_unsaved(id)
  refresh()
}

pub fn remove_unsaved(id: Str) { _ = @unsaved.swap_remove(id) }

fn read_all() -> List<Entry> {
  Storage.keys(:local).filter(key => key.starts_with(id_prefix)).filter_map(key => read_entry(key))
}

fn read_entry(id: Str) -> Entry? {
  stored = try json.try_decode<Stored>(try Storage.get(:local, id))
  booking = try read_code(stored.code)
  if not booking_flaws(booking).is_empty() or id_for(booking.puzzle) != id { return none }
  Entry { id, number: stored.number, booking }
}
