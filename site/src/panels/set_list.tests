import test_tabs { css, open_tab }
import ../helpers/playing {
  Meter, click_through, gigs_under_way, meter, open_gig, place_of, standing,
}

with test_tabs

test "picking the gig that's under way keeps its moves" {
  tab = open_tab("/")
  click_through(tab, "E>")
  open_gig(tab, 1)
  expect meter(tab) == Meter { moves: 2, par: 6 } and tab.count(css("dialog")) == 0
}

test "the set list says how far in each gig is, and picking one brings it back" {
  tab = open_tab("/")
  open_gig(tab, 9)
  click_through(tab, "NW>NNE")
  open_gig(tab, 1)
  click_through(tab, "E>N")
  tab.click("Set list")
  expect gigs_under_way(tab) == ["1: 3 moves in", "9: 6 moves in"]
  tab.press("escape")
  open_gig(tab, 9)
  expect standing(tab) == "Gig 9 of 12: 6" and place_of(tab, :horn) == "Hazel's lap"
  expect tab.texts(css(".letter.down")) == ["C", "F"]
  tab.click("Undo")
  expect tab.count(css(".letter.down, .seat.folded")) == 0 and place_of(tab, :horn) == "seat F"
}

test "a finished gig has its score and no moves in, and starts afresh" {
  tab = open_tab("/")
  click_through(tab, "E>NNN1")
  if each(true, false) {
    tab.reload()
    expect standing(tab) == "Gig 2 of 12: 0"
  }

  tab.click("Set list")
  expect tab.texts(css(".ticket small"))[0] == "Best 6 · Par 6" and gigs_under_way(tab).is_empty()
  expect tab.count(css(".set-list li:nth-of-type(1) .earned")) == 3
  tab.press("escape")
  open_gig(tab, 1)
  expect standing(tab) == "Gig 1 of 12: 0"
}

test "a saved move that would be canceled costs its own gig, and no other gig or score" {
  tab = open_tab("/")
  click_through(tab, "E>NNN1")
  open_gig(tab, 12)
  click_through(tab, "NN<")
  tab.store(:local, "moves/Excuse Me, Please", "WW>N")
  tab.reload()
  tab.click("Set list")
  expect gigs_under_way(tab) == ["12: 3 moves in"]
  expect tab.texts(css(".ticket small"))[0] == "Best 6 · Par 6"
  tab.press("escape")
  open_gig(tab, 5)
  expect standing(tab) == "Gig 5 of 12: 0"
  open_gig(tab, 12)
  expect standing(tab) == "Gig 12 of 12: 3"
}

test "two tabs in different gigs keep the moves of both" {
  (first, second) = (open_tab("/"), open_tab("/"))
  open_gig(first, 12)
  click_through(first, "NN<")
  open_gig(second, 2)
  click_through(second, "W>")
  expect standing(first) == "Gig 12 of 12: 3"
  first.reload()
  first.click("Set list")
  expect gigs_under_way(first) == ["2: 2 moves in", "12: 3 moves in"]
}

test "an open set list follows another tab's moves, except in the gig that's on its own board" {
  (first, second) = (open_tab("/"), open_tab("/"))
  click_through(first, "E>N")
  first.click("Set list")
  click_through(second, "S")
  open_gig(second, 2)
  click_through(second, "W")
  expect gigs_under_way(first) == ["1: 3 moves in", "2: 1 move in"]
  first.click(css(".ticket[aria-current='true']"))
  expect standing(first) == "Gig 1 of 12: 3"
}
