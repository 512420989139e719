import random
import test_tabs { BrowserTab, css, open_blank_tab, open_tab, role }
import ./helpers/playing { click_through, gigs_under_way, moves_of, open_gig, place_of, standing }
import ./rules/model { World }

with test_tabs

// How far in gig 12 is, and where Junior and the sax case are.
fn last_set(tab: BrowserTab) -> Text {
  "{standing(tab)}, {place_of(tab, :junior)}, {place_of(tab, :horn)}"
}

test "a reload brings back the gig and its moves, which Undo takes back one by one" {
  tab = open_tab("/")
  open_gig(tab, 12)
  click_through(tab, "NN<E")
  tab.reload()
  expect last_set(tab) == "Gig 12 of 12: 4, seat G, Otis's lap"
  tab.click("Undo")
  expect last_set(tab) == "Gig 12 of 12: 3, seat H, Otis's lap"
  tab.click("Undo")
  expect last_set(tab) == "Gig 12 of 12: 2, seat I, seat C"
  tab.reload()
  expect last_set(tab) == "Gig 12 of 12: 2, seat I, seat C"
  for _ in 0..2 { tab.click("Undo") }
  expect standing(tab) == "Gig 12 of 12: 0" and tab.is_disabled("Undo")
}

test "a reload opens the gig on the screen, even one with no moves or with a best score" {
  tab = open_tab("/")
  click_through(tab, "E>NNN1")
  tab.click("Play it again")
  tab.reload()
  expect standing(tab) == "Gig 1 of 12: 0"
  open_gig(tab, 7)
  tab.reload()
  expect standing(tab) == "Gig 7 of 12: 0"
}

test "Next gig, and a reload after a finish, each pick up the next gig where it was left" {
  tab = open_tab("/")
  open_gig(tab, 2)
  click_through(tab, "W>")
  open_gig(tab, 1)
  click_through(tab, "E>NNN1")
  if each(true, false) { tab.press("enter") } else { tab.reload() }
  expect standing(tab) == "Gig 2 of 12: 2"
  open_gig(tab, 1)
  expect standing(tab) == "Gig 1 of 12: 0"
}

test "a finish that's undone is under way again, and keeps its score" {
  tab = open_tab("/")
  click_through(tab, "E>NNN1")
  tab.press("z")
  tab.reload()
  expect standing(tab) == "Gig 1 of 12: 5"
  tab.click("Set list")
  expect tab.texts(css(".total")) == ["3 of 36 stars"]
}

test "saved moves that can't be read, can't be made or would finish give a fresh gig and no score" {
  tab = open_blank_tab()
  tab.store(:local, "moves/Sound Check", "E>N")
  tab.visit("/")
  expect standing(tab) == "Gig 1 of 12: 3"
  tab.store(:local, "moves/Sound Check", each(`["E"]`, "E2", "E>E", "E>NNN1", "E>NNN11"))
  tab.reload()
  expect standing(tab) == "Gig 1 of 12: 0" and tab.is_disabled("Undo")
  tab.click("Set list")
  expect tab.texts(css(".total")) == ["0 of 36 stars"]
}

test "the scores of an earlier page still count, whether or not the gig on the screen is known" {
  tab = open_blank_tab()
  tab.store(:local, "scores", `{"best":{"Sound Check":6,"Scoot Over":9}}`)
  if each(true, false) { tab.store(:local, "gig", "No Such Gig") }
  tab.visit("/")
  expect standing(tab) == "Gig 3 of 12: 0"
  tab.click("Set list")
  expect tab.texts(css(".ticket small"))[..3] == ["Best 6 · Par 6", "Best 9 · Par 7", "Par 7"]
}

test "of two tabs in one gig, the last to change it is kept, and neither's board is changed" {
  (first, second) = (open_tab("/"), open_tab("/"))
  click_through(first, "E>N")
  expect standing(second) == "Gig 1 of 12: 0"

  // None of these changes the second tab's game.
  for key in ["left", "z", "shift+r"] { second.press(key) }
  open_gig(second, 2)
  open_gig(second, 1)
  expect standing(second) == "Gig 1 of 12: 3"

  second.press("z")
  expect standing(first) == "Gig 1 of 12: 3"
  first.reload()
  expect standing(first) == "Gig 1 of 12: 2"
}

test "if storage is full the page says so, and keeps the moves for as long as it's open" {
  tab = open_tab("/")
  click_through(tab, "E")
  expect tab.count(role(:alert)) == 0
  tab.set_storage_full(true)
  click_through(tab, ">N")
  expect tab.texts(role(:alert)) == ["Your moves can't be saved, so a reload will lose them."]
  open_gig(tab, 2)
  open_gig(tab, 1)
  expect standing(tab) == "Gig 1 of 12: 3"

  tab.set_storage_full(false)
  click_through(tab, "N")
  expect tab.count(role(:alert)) == 0
  tab.reload()
  expect standing(tab) == "Gig 1 of 12: 4"
}

// The rest of this file is README.md's rules for keeping a gig, over again, for two tabs and the
// first two gigs. A run is its moves in shorthand.
data PlainTab { gig: Int = 0, run: Text = "", cleared: Text = "" }

data PlainBrowser {
  tabs: List<PlainTab> = [PlainTab {}, PlainTab {}],
  kept: List<Text> = ["", "", ""],
  best: List<Int?> = [none, none, none],
  on_screen: Int? = none,
}

type Step = move(Text) | undo | restart | open(gig: Int) | reload

fn world_after(gig: Int, run: Str) -> World? {
  level = gigs[gig].level
  var world = model.first_world(level)
  for move in moves_of(level, run) { world = try model.next_world(level, world, move) }
  world
}

fn PlainTab.world(self) -> World { world_after(@gig, @run) else panic("a run can't be made") }

fn PlainTab.is_finished(self) -> Bool { model.is_finished(gigs[@gig].level, @world()) }

fn PlainBrowser.follow(edit self, which: Int, step: Step) {
  before = copy @tabs[which]
  var tab = before
  match step {
    :move(letter) => if not tab.is_finished()
        and world_after(tab.gig, tab.run + letter) is not none {
      tab = PlainTab { gig: tab.gig, run: tab.run + letter }
    }
    :undo if tab.run.is_empty() => tab = PlainTab { gig: tab.gig, run: tab.cleared }
    :undo => tab.run.truncate(tab.run.size - 1)
    :restart if tab.is_finished() => tab.run = ""
    :restart => if not tab.run.is_empty() { tab = PlainTab { gig: tab.gig, cleared: tab.run } }
    :open(gig) => if gig != tab.gig or tab.is_finished() {
      tab = PlainTab { gig, run: @kept[gig] }
      @on_screen = gig
    }
    :reload => {
      gig = @on_screen else @best.find(none) else 0
      tab = PlainTab { gig, run: @kept[gig] }
    }
  }

  if step is :move(_) | :undo | :restart and tab.run != before.run {
    @kept[tab.gig] = if tab.is_finished() { "" } else { tab.run }
    @on_screen = if tab.is_finished() { none } else { tab.gig }
    if tab.is_finished() {
      @best[tab.gig] = min(tab.run.size, @best[tab.gig] else tab.run.size)
    }
  }

  @tabs[which] = tab
}

// Most moves follow a shortest route where they can, so that gigs do get finished.
fn draw_step(edit rng: random.Rng, tab: PlainTab) -> Step {
  route = ["E>NNN1", "W>NNN12", ""][tab.gig]
  match rng.below(16) {
    0 | 1 => :undo
    2 => :restart
    3 => :open(rng.below(2))
    4 => :reload
    _ if tab.gig == 2 or tab.is_finished() => if rng.below(2) == 0 { :open(0) } else { :undo }
    5 => :move(["N", "E", "S", "W", ">", "<", "1"][rng.below(7)])
    _ if route.strip_prefix(tab.run) is some(rest) => :move(rest[..1])
    else => :undo
  }
}

table key_for(letter: Str) -> Str {
  "N"  => "up"
  "E"  => "right"
  "S"  => "down"
  "W"  => "left"
  ">"  => "e"
  "<"  => "q"
  "1"  => "1"
  else => "2"
}

test "two tabs keep their games, offers and scores as a plain model says" {
  set_time_limit(120s)
  tabs = [open_tab("/"), open_tab("/")]
  tabs[0].click("Turn sound off")
  var rng = random.new(each(1, 2, 3, 4)), plain = PlainBrowser {}, which = 0
  for _ in 0..60 {
    if rng.below(6) == 0 { which = 1 - which }
    step = draw_step(edit rng, plain.tabs[which])
    plain.follow(which, step)
    match step {
      :move(letter) => tabs[which].press(key_for(letter))
      :undo => tabs[which].press("z")
      :restart => tabs[which].press("shift+r")
      :open(gig) => open_gig(tabs[which], gig + 1)
      :reload => tabs[which].reload()
    }

    for index, tab in tabs {
      PlainTab { gig, run, cleared } = plain.tabs[index]
      expect standing(tab) == "Gig {gig + 1} of 12: {run.size}"
      expect tab.is_disabled("Undo") == (run + cleared).is_empty()
    }

    for gig in 0..2 {
      expect (tabs[which].stored(:local, moves_key(gigs[gig].id())) else "") == plain.kept[gig]
    }
  }

  expect plain.best.any(score => score is not none)
  tabs[0].reload()
  tabs[0].click("Set list")
  expect gigs_under_way(tabs[0]).size == plain.kept.count(run => not run.is_empty())
  for gig in 0..2 {
    best = plain.best[gig].map(moves => "Best {moves} · ") else ""
    expect tabs[0].texts(css(".ticket small"))[gig] == "{best}Par {gigs[gig].par}"
  }
}
