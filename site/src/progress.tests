import test_tabs { BrowserTab, css, open_blank_tab, open_tab, role }
import ./helpers { click_through, open_gig, place_of, standing }

with test_tabs

// How far in gig 12 is, and where Junior and the sax case are.
fn last_set(tab: BrowserTab) -> Text {
  "{standing(tab)}, {place_of(tab, :junior)}, {place_of(tab, :horn)}"
}

test "a reload brings back the gig and its moves, which Undo takes back one by one" {
  tab = open_tab("/")
  open_gig(tab, 12)
  click_through(tab, "NN<E")
  tab.reload()
  expect last_set(tab) == "Gig 12 of 12: 4, seat G, Otis's lap"
  tab.click("Undo")
  expect last_set(tab) == "Gig 12 of 12: 3, seat H, Otis's lap"
  tab.click("Undo")
  expect last_set(tab) == "Gig 12 of 12: 2, seat I, seat C"
  tab.reload()
  expect last_set(tab) == "Gig 12 of 12: 2, seat I, seat C"
  for _ in 0..2 { tab.click("Undo") }
  expect standing(tab) == "Gig 12 of 12: 0" and tab.is_disabled("Undo")
}

test "a reload opens the gig on the screen, even one with no moves or with a best score" {
  tab = open_tab("/")
  click_through(tab, "E>NNN1")
  tab.click("Play it again")
  tab.reload()
  expect standing(tab) == "Gig 1 of 12: 0"
  open_gig(tab, 7)
  tab.reload()
  expect standing(tab) == "Gig 7 of 12: 0"
}

test "Next gig, and a reload after a finish, each pick up the next gig where it was left" {
  tab = open_tab("/")
  open_gig(tab, 2)
  click_through(tab, "W>")
  open_gig(tab, 1)
  click_through(tab, "E>NNN1")
  if each(true, false) { tab.press("enter") } else { tab.reload() }
  expect standing(tab) == "Gig 2 of 12: 2"
  open_gig(tab, 1)
  expect standing(tab) == "Gig 1 of 12: 0"
}

test "a finish that's undone is under way again, and keeps its score" {
  tab = open_tab("/")
  click_through(tab, "E>NNN1")
  tab.press("z")
  tab.reload()
  expect standing(tab) == "Gig 1 of 12: 5"
  tab.click("Set list")
  expect tab.texts(css(".total")) == ["3 of 36 stars"]
}

test "saved moves that can't be read, can't be made or would finish give a fresh gig and no score" {
  tab = open_blank_tab()
  tab.store(:local, "moves/Sound Check", "E>N")
  tab.visit("/")
  expect standing(tab) == "Gig 1 of 12: 3"
  tab.store(:local, "moves/Sound Check", each(`["E"]`, "E2", "E>E", "E>NNN1", "E>NNN11"))
  tab.reload()
  expect standing(tab) == "Gig 1 of 12: 0" and tab.is_disabled("Undo")
  tab.click("Set list")
  expect tab.texts(css(".total")) == ["0 of 36 stars"]
}

test "the scores of an earlier page still count, whether or not the gig on the screen is known" {
  tab = open_blank_tab()
  tab.store(:local, "scores", `{"best":{"Sound Check":6,"Scoot Over":9}}`)
  if each(true, false) { tab.store(:local, "gig", "No Such Gig") }
  tab.visit("/")
  expect standing(tab) == "Gig 3 of 12: 0"
  tab.click("Set list")
  expect tab.texts(css(".ticket small"))[..3] == ["Best 6 · Par 6", "Best 9 · Par 7", "Par 7"]
}

test "of two tabs in one gig, the last to change it is kept, and neither's board is changed" {
  (first, second) = (open_tab("/"), open_tab("/"))
  click_through(first, "E>N")
  expect standing(second) == "Gig 1 of 12: 0"

  // None of these changes the second tab's game.
  for key in ["left", "z", "shift+r"] { second.press(key) }
  open_gig(second, 2)
  open_gig(second, 1)
  expect standing(second) == "Gig 1 of 12: 3"

  second.press("z")
  expect standing(first) == "Gig 1 of 12: 3"
  first.reload()
  expect standing(first) == "Gig 1 of 12: 2"
}

test "if storage is full the page says so, and keeps the moves for as long as it's open" {
  tab = open_tab("/")
  click_through(tab, "E")
  expect tab.count(role(:alert)) == 0
  tab.set_storage_full(true)
  click_through(tab, ">N")
  expect tab.texts(role(:alert)) == ["Your moves can't be saved, so a reload will lose them."]
  open_gig(tab, 2)
  open_gig(tab, 1)
  expect standing(tab) == "Gig 1 of 12: 3"

  tab.set_storage_full(false)
  click_through(tab, "N")
  expect tab.count(role(:alert)) == 0
  tab.reload()
  expect standing(tab) == "Gig 1 of 12: 4"
}
