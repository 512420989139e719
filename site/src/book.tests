// README.md's rules for booked gigs, over again, for two tabs and two puzzles. Puzzle 0 is Side
// Door, and puzzle 1 has its bass a square farther from the cab.
import random
import test_tabs { BrowserTab, css, open_tab }
import ./booking/link { id_for }
import ./booking/samples { side_door }
import ./helpers/booked_gigs { choose, delete, follow, link_to, open_set_list, reload, your_gigs }
import ./helpers/editing { save_draft }
import ./helpers/playing { click_through, open_gig, standing }

with test_tabs

// The tabs play only these shortest routes, so a run is just a count of moves.
const routes = ["<ENN1", "N<ENN1"]

data PlainGig { puzzle: Int, title: Text, has_best: Bool = false, kept: Int = 0 }

// With no puzzle, the tab is on gig 1.
data PlainTab { puzzle: Int? = none, moves: Int = 0 }

data PlainBrowser {
  gigs: List<PlainGig> = [],
  tabs: List<PlainTab> = [PlainTab {}, PlainTab {}],
  on_screen: Int? = none,
}

// A `row` is a place in Your gigs.
type Step =
  | link(puzzle: Int, title: Text)
  | pick(row: Int)
  | rename(row: Int, title: Text)
  | move_bass(row: Int)
  | delete(row: Int)
  | play
  | reload

fn PlainTab.is_playing(self, puzzle: Int) -> Bool {
  @puzzle == puzzle and @moves < routes[puzzle].size
}

fn PlainBrowser.row_of(self, puzzle: Int?) -> Int? { @gigs.find_where(gig => gig.puzzle == puzzle) }

fn PlainBrowser.open(edit self, which: Int, row: Int) {
  @tabs[which] = PlainTab { puzzle: @gigs[row].puzzle, moves: @gigs[row].kept }
  @on_screen = @gigs[row].puzzle
}

fn PlainBrowser.pick(edit self, which: Int, row: Int) {
  if not @tabs[which].is_playing(@gigs[row].puzzle) { @open(which, row) }
}

fn PlainBrowser.follow(edit self, which: Int, step: Step) {
  match step {
    :link(puzzle, _) if @row_of(puzzle) is some(double) => @pick(which, double)
    :link(puzzle, title) => {
      @gigs.push(PlainGig { puzzle, title })
      @open(which, @gigs.size - 1)
    }
    :pick(row) => @pick(which, row)
    :rename(row, title) => {
      @gigs[row].title = title
      @pick(which, row)
    }
    :move_bass(row) if @row_of(1 - @gigs[row].puzzle) is some(double) => @pick(which, double)
    :move_bass(row) => {
      @gigs[row] = PlainGig { puzzle: 1 - @gigs[row].puzzle, title: @gigs[row].title }
      @open(which, row)
    }
    :delete(row) => if @gigs.remove(row).puzzle == @tabs[which].puzzle {
      @tabs[which] = PlainTab {}
      @on_screen = none
    }
    :play => {
      @tabs[which].moves += 1
      row = @row_of(@tabs[which].puzzle) else return
      is_finished = not @tabs[which].is_playing(@gigs[row].puzzle)
      @gigs[row].kept = if is_finished { 0 } else { @tabs[which].moves }
      @on_screen = if is_finished { none } else { @gigs[row].puzzle }
      if is_finished { @gigs[row].has_best = true }
    }
    :reload if @row_of(@on_screen) is some(row) => @open(which, row)
    :reload => @tabs[which] = PlainTab {}
  }
}

fn PlainBrowser.listing(self, which: Int) -> List<Text> {
  @gigs.map(gig => {
    par = routes[gig.puzzle].size
    moves = if @tabs[which].is_playing(gig.puzzle) { @tabs[which].moves } else { gig.kept }
    best = if gig.has_best { "Best {par} · " } else { "" }
    under_way = if moves > 0 { ", {moves.with_noun("move", "moves")} in" } else { "" }
    "{gig.title}, {best}Par {par}{under_way}"
  })
}

fn draw_step(edit rng: random.Rng, plain: PlainBrowser, which: Int) -> Step {
  (tab, title) = (plain.tabs[which], "Gig {rng.below(3)}")
  if tab.puzzle is some(puzzle) and tab.is_playing(puzzle) and rng.below(3) > 0 { return :play }
  if plain.gigs.is_empty() { return :link(rng.below(2), title) }
  row = rng.below(plain.gigs.size)
  match rng.below(7) {
    0 => :link(rng.below(2), title)
    1 => :rename(row, title)
    2 => :move_bass(row)
    3 => :delete(row)
    4 => :reload
    else => :pick(row)
  }
}

fn take_step(tab: BrowserTab, step: Step, plain: PlainBrowser, which: Int) {
  match step {
    :link(puzzle, title) => {
      var booking = Booking { ..side_door(), title }
      booking.puzzle.bass.middle.y += puzzle
      follow(tab, link_to(booking))
    }
    :pick(row) => choose(tab, row + 1, "Play")
    :rename(row, title) => {
      choose(tab, row + 1, "Edit")
      tab.type("Title", title)
      save_draft(tab)
    }
    :move_bass(row) => {
      choose(tab, row + 1, "Edit")
      tab.click(if plain.gigs[row].puzzle == 0 { "Move the bass down" } else { "Move the bass up" })
      save_draft(tab)
    }
    :delete(row) => delete(tab, row + 1)
    :play => {
      PlainTab { puzzle, moves } = plain.tabs[which]
      click_through(tab, routes[puzzle else panic("gig 1 isn't played")][moves..moves + 1])
    }
    :reload => reload(tab)
  }
}

test "two tabs that book, edit, delete and play keep what a plain model says" {
  set_time_limit(5m)
  tabs = [open_tab("/"), open_tab("/")]
  tabs[0].click("Turn sound off")
  var rng = random.new(each(1, 2, 3, 4)), plain = PlainBrowser {}, which = 0, has_scored = false
  for _ in 0..50 {
    if rng.below(4) == 0 { which = 1 - which }
    step = draw_step(edit rng, plain, which)
    take_step(tabs[which], step, plain, which)
    plain.follow(which, step)
    for index, tab in tabs {
      PlainTab { puzzle, moves } = plain.tabs[index]
      expect standing(tab) == "{if puzzle is none { "Gig 1 of 12" } else { "Your gig" }}: {moves}"
      is_gone = puzzle is not none and plain.row_of(puzzle) is none
      expect tab.count(css(".unsaved")) == Int(is_gone)
    }

    expect your_gigs(tabs[which]) == plain.listing(which)
    if plain.gigs.any(gig => gig.has_best) { has_scored = true }
  }

  expect has_scored
}

// The same again for storage that fills and empties, with three puzzles. Each has its bass a square
// farther right, and its own par. `played` has those with a best and some moves.
const pars = [5, 6, 7]

data PlainShelf {
  saved: Map<Int, Text> = Map(),
  unsaved: List<Map<Int, Text>> = [Map(), Map()],
  played: Set<Int> = Set(),
  is_full: Bool = false,
}

fn shifted(puzzle: Int, title: Str) -> Booking {
  var booking = Booking { ..side_door(), title }
  booking.puzzle.bass.middle.x += puzzle
  booking
}

// With no tab, it's what a reload would find.
fn PlainShelf.title(self, which: Int?, puzzle: Int) -> Text? {
  if which is some(tab) and @unsaved[tab].get(puzzle) is some(title) { return title }
  @saved.get(puzzle)
}

fn PlainShelf.listing(self, which: Int?) -> List<Text> {
  [0, 1, 2]
    .filter_map(puzzle => {
      (title, par) = (try @title(which, puzzle), pars[puzzle])
      if @played.has(puzzle) {
        "{title}, Best 9 · Par {par}, 2 moves in"
      } else {
        "{title}, Par {par}"
      }
    })
    .sorted()
}

fn PlainShelf.put(edit self, which: Int, puzzle: Int, title: Text) {
  _ = @unsaved[which].swap_remove(puzzle)
  if @is_full { @unsaved[which][puzzle] = title } else { @saved[puzzle] = title }
}

fn PlainShelf.delete(edit self, which: Int, puzzle: Int) {
  _ = @unsaved[which].swap_remove(puzzle)
  _ = @saved.swap_remove(puzzle)
  _ = @played.swap_remove(puzzle)
}

fn PlainShelf.admit(edit self, which: Int, puzzle: Int, title: Text, replaces: Int?) {
  if @title(which, puzzle) is some(double) and puzzle != replaces {
    if @unsaved[which].has(puzzle) { @put(which, puzzle, double) }
    return
  }

  if replaces is some(earlier) and earlier != puzzle {
    if @is_full { _ = @unsaved[which].swap_remove(earlier) } else { @delete(which, earlier) }
  }

  @put(which, puzzle, title)
}

fn row_of(tab: BrowserTab, puzzle: Int) -> Int {
  open_set_list(tab)
  row = tab.texts(css(".your-gigs .ticket")).find_where(row => row.contains("Par {pars[puzzle]}"))
  1 + (row else panic("puzzle {puzzle} isn't listed"))
}

test "however storage fills, a gig stays saved until it's deleted or its replacement is saved" {
  set_time_limit(5m)
  (tabs, witness) = ([open_tab("/"), open_tab("/")], open_tab("/"))
  var rng = random.new(each(0..12)), plain = PlainShelf {}, which = 0
  ids = [0, 1].map(puzzle => id_for(shifted(puzzle, "").puzzle))
  for puzzle, id in ids {
    follow(witness, link_to(shifted(puzzle, "Mine")))
    witness.store(:local, "moves/{id}", "11")
    plain.saved[puzzle] = "Mine"
    _ = plain.played.add(puzzle)
  }

  witness.store(:local, "scores", "\{\"best\":\{\"{ids[0]}\":9,\"{ids[1]}\":9}}")
  open_gig(witness, 1)
  for tab in tabs { reload(tab) }
  for step in 0..16 {
    if rng.below(5) == 0 { which = 1 - which }
    plain.is_full = rng.below(4) > 0
    (tab, puzzle, title) = (tabs[which], rng.below(3), "Take {step}")
    tab.set_storage_full(plain.is_full)
    if plain.title(which, puzzle) is none {
      follow(tab, link_to(shifted(puzzle, title)))
      plain.admit(which, puzzle, title, none)
    } else if rng.below(8) == 0 {
      // A full browser lets the scores shrink, but the test's full storage refuses even that.
      if plain.played.has(puzzle) { tab.set_storage_full(false) }
      delete(tab, row_of(tab, puzzle))
      plain.delete(which, puzzle)
    } else {
      next = rng.below(3)
      choose(tab, row_of(tab, puzzle), "Edit")
      tab.type("Title", title)
      for _ in puzzle..next { tab.click("Move the bass right") }
      for _ in next..puzzle { tab.click("Move the bass left") }
      save_draft(tab)
      plain.admit(which, next, title, puzzle)
    }

    // The set list would count the moves on this tab's board, and not those that are kept.
    open_gig(tab, 1)
    expect your_gigs(witness).sorted() == plain.listing(none)
    expect your_gigs(tab).sorted() == plain.listing(which)
  }
}
