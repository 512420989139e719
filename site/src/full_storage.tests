// README.md's rules for storage that fills and empties.
import random
import test_tabs { BrowserTab, css, open_tab }
import ./booking/link { id_for }
import ./booking/puzzle { Booking }
import ./booking/samples { side_door }
import ./helpers/booked_gigs { choose, delete, follow, link_to, open_set_list, reload, your_gigs }
import ./helpers/editing { save_draft }
import ./helpers/playing { open_gig }

with test_tabs

// The rest of this file is those rules over again, for two tabs and three gigs. Each gig is known
// by its shift, which is how many squares farther right its bass is than Side Door's. That gives
// each a par of its own.
const pars = [5, 6, 7]

// `played` has the gigs with a best and some moves.
data PlainStorage {
  saved: Map<Int, Text> = Map(),
  unsaved: List<Map<Int, Text>> = [Map(), Map()],
  played: Set<Int> = Set(),
  is_full: Bool = false,
}

fn shifted(shift: Int, title: Str) -> Booking {
  var booking = Booking { ..side_door(), title }
  booking.puzzle.bass.middle.x += shift
  booking
}

// With no tab, it's what a reload would find.
fn PlainStorage.title(self, which: Int?, shift: Int) -> Text? {
  if which is some(tab) and @unsaved[tab].get(shift) is some(title) { return title }
  @saved.get(shift)
}

fn PlainStorage.listing(self, which: Int?) -> List<Text> {
  [0, 1, 2]
    .filter_map(shift => {
      (title, par) = (try @title(which, shift), pars[shift])
      if @played.has(shift) {
        "{title}, Best 9 · Par {par}, 2 moves in"
      } else {
        "{title}, Par {par}"
      }
    })
    .sorted()
}

fn PlainStorage.put(edit self, which: Int, shift: Int, title: Text) {
  _ = @unsaved[which].swap_remove(shift)
  if @is_full { @unsaved[which][shift] = title } else { @saved[shift] = title }
}

fn PlainStorage.delete(edit self, which: Int, shift: Int) {
  _ = @unsaved[which].swap_remove(shift)
  _ = @saved.swap_remove(shift)
  _ = @played.swap_remove(shift)
}

fn PlainStorage.admit(edit self, which: Int, shift: Int, title: Text, replaces: Int?) {
  if @title(which, shift) is some(double) and shift != replaces {
    if @unsaved[which].has(shift) { @put(which, shift, double) }
    return
  }

  if replaces is some(earlier) and earlier != shift {
    if @is_full { _ = @unsaved[which].swap_remove(earlier) } else { @delete(which, earlier) }
  }

  @put(which, shift, title)
}

// A gig's number in Your gigs.
fn listed_at(tab: BrowserTab, shift: Int) -> Int {
  open_set_list(tab)
  row = tab.texts(css(".your-gigs .ticket")).find_where(row => row.contains("Par {pars[shift]}"))
  1 + (row else panic("the gig with a shift of {shift} isn't listed"))
}

test "however storage fills, a gig stays saved until it's deleted or its replacement is saved" {
  set_time_limit(5m)
  (tabs, witness) = ([open_tab("/"), open_tab("/")], open_tab("/"))
  var rng = random.new(each(0..12)), plain = PlainStorage {}, which = 0
  ids = [0, 1].map(shift => id_for(shifted(shift, "").puzzle))
  for shift, id in ids {
    follow(witness, link_to(shifted(shift, "Mine")))
    witness.store(:local, "moves/{id}", "11")
    plain.saved[shift] = "Mine"
    _ = plain.played.add(shift)
  }

  witness.store(:local, "scores", "\{\"best\":\{\"{ids[0]}\":9,\"{ids[1]}\":9}}")
  open_gig(witness, 1)
  for tab in tabs { reload(tab) }
  for step in 0..16 {
    if rng.below(5) == 0 { which = 1 - which }
    plain.is_full = rng.below(4) > 0
    (tab, shift, title) = (tabs[which], rng.below(3), "Take {step}")
    tab.set_storage_full(plain.is_full)
    if plain.title(which, shift) is none {
      follow(tab, link_to(shifted(shift, title)))
      plain.admit(which, shift, title, none)
    } else if rng.below(8) == 0 {
      // A full browser lets the scores shrink, but the test's full storage refuses even that.
      if plain.played.has(shift) { tab.set_storage_full(false) }
      delete(tab, listed_at(tab, shift))
      plain.delete(which, shift)
    } else {
      next = rng.below(3)
      choose(tab, listed_at(tab, shift), "Edit")
      tab.type("Title", title)
      for _ in shift..next { tab.click("Move the bass right") }
      for _ in next..shift { tab.click("Move the bass left") }
      save_draft(tab)
      plain.admit(which, next, title, shift)
    }

    // The set list would count the moves on this tab's board, and not those that are kept.
    open_gig(tab, 1)
    expect your_gigs(witness).sorted() == plain.listing(none)
    expect your_gigs(tab).sorted() == plain.listing(which)
  }
}
