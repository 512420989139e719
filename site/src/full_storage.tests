// README.md's rules for storage that fills and empties.
import random
import test_tabs { BrowserTab, css, open_tab }
import ./booking/link { id_for }
import ./booking/puzzle { Booking }
import ./booking/samples { side_door }
import ./helpers/booked_gigs { choose, delete, follow, link_to, open_set_list, reload, your_gigs }
import ./helpers/editing { book_from, save_draft }
import ./helpers/playing { billing, click_through, gigs_under_way, meter, open_gig }

with test_tabs

const gig_warning = "Storage is full, so this gig isn't saved."
const moves_warning = "Your moves can't be saved, so a reload will lose them."

fn warnings(tab: BrowserTab) -> List<Text> { tab.texts(css(".unsaved")) }

test "the warning about moves stays until every gig's moves have been saved" {
  tab = open_tab("/")
  tab.set_storage_full(true)
  click_through(tab, "E>N")
  open_gig(tab, 2)
  click_through(tab, "W>")
  tab.set_storage_full(false)
  click_through(tab, "N")
  expect warnings(tab) == [moves_warning]
  open_gig(tab, 1)
  expect meter(tab).moves == 3
  click_through(tab, "N")
  expect warnings(tab) == []
  reload(tab)
  open_set_list(tab)
  expect gigs_under_way(tab) == ["1: 4 moves in", "2: 3 moves in"]
}

// "Mine" is a copy of gig 1, with 2 moves in. Storage is full, and has neither.
fn with_unsaved_gig() -> BrowserTab {
  tab = open_tab("/")
  tab.set_storage_full(true)
  book_from(tab, 1)
  tab.type("Title", "Mine")
  save_draft(tab)
  click_through(tab, "E>")
  expect warnings(tab) == [gig_warning]
  tab
}

test "once there's room, a new title saves an unsaved gig, and the next move saves its moves" {
  tab = with_unsaved_gig()
  tab.set_storage_full(false)
  choose(tab, 1, "Edit")
  tab.type("Title", "Kept")
  save_draft(tab)
  expect meter(tab).moves == 2 and warnings(tab) == [moves_warning]
  click_through(tab, "N")
  expect warnings(tab) == []
  reload(tab)
  expect billing(tab) == "Kept: 3 of 6" and your_gigs(tab) == ["Kept, Par 6, 3 moves in"]
}

test "an unsaved gig is replaced by its edit, and its moves go with it" {
  tab = with_unsaved_gig()
  for (button, listed) in [("down", "Mine, Par 7"), ("up", "Mine, Par 6")] {
    choose(tab, 1, "Edit")
    tab.click("Move the bass {button}")
    save_draft(tab)
    expect your_gigs(tab) == [listed] and meter(tab).moves == 0
  }

  reload(tab)
  expect your_gigs(tab) == []
}

// The rest of this file is those rules over again, for two tabs and three gigs. Each gig is known
// by its shift, which is how many squares farther right its bass is than Side Door's. That gives
// each a par of its own.
const pars = [5, 6, 7]

// `played` has the gigs with a best and some moves.
data PlainStorage {
  saved: Map<Int, Text> = Map(),
  unsaved: List<Map<Int, Text>> = [Map(), Map()],
  played: Set<Int> = Set(),
  is_full: Bool = false,
}

fn shifted(shift: Int, title: Str) -> Booking {
  var booking = Booking { ..side_door(), title }
  booking.puzzle.bass.middle.x += shift
  booking
}

// With no tab, it's what a reload would find.
fn PlainStorage.title(self, which: Int?, shift: Int) -> Text? {
  if which is some(tab) and @unsaved[tab].get(shift) is some(title) { return title }
  @saved.get(shift)
}

fn PlainStorage.listing(self, which: Int?) -> List<Text> {
  [0, 1, 2]
    .filter_map(shift => {
      (title, par) = (try @title(which, shift), pars[shift])
      if @played.has(shift) {
        "{title}, Best 9 · Par {par}, 2 moves in"
      } else {
        "{title}, Par {par}"
      }
    })
    .sorted()
}

fn PlainStorage.put(edit self, which: Int, shift: Int, title: Text) {
  _ = @unsaved[which].swap_remove(shift)
  if @is_full { @unsaved[which][shift] = title } else { @saved[shift] = title }
}

fn PlainStorage.delete(edit self, which: Int, shift: Int) {
  _ = @unsaved[which].swap_remove(shift)
  _ = @saved.swap_remove(shift)
  _ = @played.swap_remove(shift)
}

fn PlainStorage.admit(edit self, which: Int, shift: Int, title: Text, replaces: Int?) {
  if @title(which, shift) is some(double) and shift != replaces {
    if @unsaved[which].has(shift) { @put(which, shift, double) }
    return
  }

  if replaces is some(earlier) and earlier != shift {
    if @is_full { _ = @unsaved[which].swap_remove(earlier) } else { @delete(which, earlier) }
  }

  @put(which, shift, title)
}

// A gig's number in Your gigs.
fn listed_at(tab: BrowserTab, shift: Int) -> Int {
  open_set_list(tab)
  row = tab.texts(css(".your-gigs .ticket")).find_where(row => row.contains("Par {pars[shift]}"))
  1 + (row else panic("the gig with a shift of {shift} isn't listed"))
}

test "however storage fills, a gig stays saved until it's deleted or its replacement is saved" {
  set_time_limit(5m)
  (tabs, witness) = ([open_tab("/"), open_tab("/")], open_tab("/"))
  var rng = random.new(each(0..12)), plain = PlainStorage {}, which = 0
  ids = [0, 1].map(shift => id_for(shifted(shift, "").puzzle))
  for shift, id in ids {
    follow(witness, link_to(shifted(shift, "Mine")))
    witness.store(:local, "moves/{id}", "11")
    plain.saved[shift] = "Mine"
    _ = plain.played.add(shift)
  }

  witness.store(:local, "scores", "\{\"best\":\{\"{ids[0]}\":9,\"{ids[1]}\":9}}")
  open_gig(witness, 1)
  for tab in tabs { reload(tab) }
  for step in 0..16 {
    if rng.below(5) == 0 { which = 1 - which }
    plain.is_full = rng.below(4) > 0
    (tab, shift, title) = (tabs[which], rng.below(3), "Take {step}")
    tab.set_storage_full(plain.is_full)
    if plain.title(which, shift) is none {
      follow(tab, link_to(shifted(shift, title)))
      plain.admit(which, shift, title, none)
    } else if rng.below(8) == 0 {
      // A full browser lets the scores shrink, but the test's full storage refuses even that.
      if plain.played.has(shift) { tab.set_storage_full(false) }
      delete(tab, listed_at(tab, shift))
      plain.delete(which, shift)
    } else {
      next = rng.below(3)
      choose(tab, listed_at(tab, shift), "Edit")
      tab.type("Title", title)
      for _ in shift..next { tab.click("Move the bass right") }
      for _ in next..shift { tab.click("Move the bass left") }
      save_draft(tab)
      plain.admit(which, next, title, shift)
    }

    // The set list would count the moves on this tab's board, and not those that are kept.
    open_gig(tab, 1)
    expect your_gigs(witness).sorted() == plain.listing(none)
    expect your_gigs(tab).sorted() == plain.listing(which)
  }
}
