// README.md's rules for booked gigs, over again, for two tabs and two puzzles. Puzzle 0 is Side
// Door, and puzzle 1 has its bass a square farther from the cab. Storage never fills here, as it
// does in full_storage.tests.
import random
import test_tabs { BrowserTab, css, open_tab }
import ./booking/samples { side_door }
import ./helpers/booked_gigs { choose, delete, follow, link_to, reload, your_gigs }
import ./helpers/editing { save_draft }
import ./helpers/playing { click_through, standing }

with test_tabs

// The tabs play only these shortest routes, so a run is just a count of moves.
const routes = ["<ENN1", "N<ENN1"]

data PlainGig { puzzle: Int, title: Text, has_best: Bool = false, kept: Int = 0 }

// With no puzzle, the tab is on gig 1.
data PlainTab { puzzle: Int? = none, moves: Int = 0 }

data PlainBrowser {
  gigs: List<PlainGig> = [],
  tabs: List<PlainTab> = [PlainTab {}, PlainTab {}],
  on_screen: Int? = none,
}

// A `row` is a place in Your gigs.
type Step =
  | link(puzzle: Int, title: Text)
  | pick(row: Int)
  | rename(row: Int, title: Text)
  | move_bass(row: Int)
  | delete(row: Int)
  | play
  | reload

fn PlainTab.is_playing(self, puzzle: Int) -> Bool {
  @puzzle == puzzle and @moves < routes[puzzle].size
}

fn PlainBrowser.row_of(self, puzzle: Int?) -> Int? { @gigs.find_where(gig => gig.puzzle == puzzle) }

fn PlainBrowser.open(edit self, which: Int, row: Int) {
  @tabs[which] = PlainTab { puzzle: @gigs[row].puzzle, moves: @gigs[row].kept }
  @on_screen = @gigs[row].puzzle
}

fn PlainBrowser.pick(edit self, which: Int, row: Int) {
  if not @tabs[which].is_playing(@gigs[row].puzzle) { @open(which, row) }
}

fn PlainBrowser.follow(edit self, which: Int, step: Step) {
  match step {
    :link(puzzle, _) if @row_of(puzzle) is some(double) => @pick(which, double)
    :link(puzzle, title) => {
      @gigs.push(PlainGig { puzzle, title })
      @open(which, @gigs.size - 1)
    }
    :pick(row) => @pick(which, row)
    :rename(row, title) => {
      @gigs[row].title = title
      @pick(which, row)
    }
    :move_bass(row) if @row_of(1 - @gigs[row].puzzle) is some(double) => @pick(which, double)
    :move_bass(row) => {
      @gigs[row] = PlainGig { puzzle: 1 - @gigs[row].puzzle, title: @gigs[row].title }
      @open(which, row)
    }
    :delete(row) => if @gigs.remove(row).puzzle == @tabs[which].puzzle {
      @tabs[which] = PlainTab {}
      @on_screen = none
    }
    :play => {
      @tabs[which].moves += 1
      row = @row_of(@tabs[which].puzzle) else return
      is_finished = not @tabs[which].is_playing(@gigs[row].puzzle)
      @gigs[row].kept = if is_finished { 0 } else { @tabs[which].moves }
      @on_screen = if is_finished { none } else { @gigs[row].puzzle }
      if is_finished { @gigs[row].has_best = true }
    }
    :reload if @row_of(@on_screen) is some(row) => @open(which, row)
    :reload => @tabs[which] = PlainTab {}
  }
}

fn PlainBrowser.listing(self, which: Int) -> List<Text> {
  @gigs.map(gig => {
    par = routes[gig.puzzle].size
    moves = if @tabs[which].is_playing(gig.puzzle) { @tabs[which].moves } else { gig.kept }
    best = if gig.has_best { "Best {par} · " } else { "" }
    under_way = if moves > 0 { ", {moves.with_noun("move", "moves")} in" } else { "" }
    "{gig.title}, {best}Par {par}{under_way}"
  })
}

fn draw_step(edit rng: random.Rng, plain: PlainBrowser, which: Int) -> Step {
  (tab, title) = (plain.tabs[which], "Gig {rng.below(3)}")
  if tab.puzzle is some(puzzle) and tab.is_playing(puzzle) and rng.below(3) > 0 { return :play }
  if plain.gigs.is_empty() { return :link(rng.below(2), title) }
  row = rng.below(plain.gigs.size)
  match rng.below(7) {
    0 => :link(rng.below(2), title)
    1 => :rename(row, title)
    2 => :move_bass(row)
    3 => :delete(row)
    4 => :reload
    else => :pick(row)
  }
}

fn take_step(tab: BrowserTab, step: Step, plain: PlainBrowser, which: Int) {
  match step {
    :link(puzzle, title) => {
      var booking = Booking { ..side_door(), title }
      booking.puzzle.bass.middle.y += puzzle
      follow(tab, link_to(booking))
    }
    :pick(row) => choose(tab, row + 1, "Play")
    :rename(row, title) => {
      choose(tab, row + 1, "Edit")
      tab.type("Title", title)
      save_draft(tab)
    }
    :move_bass(row) => {
      choose(tab, row + 1, "Edit")
      tab.click(if plain.gigs[row].puzzle == 0 { "Move the bass down" } else { "Move the bass up" })
      save_draft(tab)
    }
    :delete(row) => delete(tab, row + 1)
    :play => {
      PlainTab { puzzle, moves } = plain.tabs[which]
      click_through(tab, routes[puzzle else panic("gig 1 isn't played")][moves..moves + 1])
    }
    :reload => reload(tab)
  }
}

test "two tabs that book, edit, delete and play keep what a plain model says" {
  set_time_limit(5m)
  tabs = [open_tab("/"), open_tab("/")]
  tabs[0].click("Turn sound off")
  var rng = random.new(each(1, 2, 3, 4)), plain = PlainBrowser {}, which = 0, has_scored = false
  for _ in 0..50 {
    if rng.below(4) == 0 { which = 1 - which }
    step = draw_step(edit rng, plain, which)
    take_step(tabs[which], step, plain, which)
    plain.follow(which, step)
    for index, tab in tabs {
      PlainTab { puzzle, moves } = plain.tabs[index]
      expect standing(tab) == "{if puzzle is none { "Gig 1 of 12" } else { "Your gig" }}: {moves}"
      is_gone = puzzle is not none and plain.row_of(puzzle) is none
      expect tab.count(css(".unsaved")) == Int(is_gone)
    }

    expect your_gigs(tabs[which]) == plain.listing(which)
    if plain.gigs.any(gig => gig.has_best) { has_scored = true }
  }

  expect has_scored
}
