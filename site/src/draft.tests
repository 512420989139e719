import test_tabs { BrowserTab, css, open_tab }
import ./booking/samples { copy_of, side_door }
import ./helpers/booked_gigs { choose, delete, follow, link_to, notices, reload, your_gigs }
import ./helpers/editing { book_from, par_shown, remarks, save_draft, set_choices }
import ./helpers/playing { billing, click_through }

with test_tabs

const warning = "Saving this starts the gig afresh, without its best score or its moves."

// Side Door has a best of 5, and is on the screen after two moves.
fn with_side_door() -> BrowserTab {
  tab = open_tab("/")
  follow(tab, link_to(side_door()))
  click_through(tab, "<ENN1")
  choose(tab, 1, "Play")
  click_through(tab, "<E")
  tab
}

test "a new title keeps a gig's best and moves, and any other change starts it with neither" {
  tab = with_side_door()
  choose(tab, 1, "Edit")
  tab.type("Title", "Stage Door")
  expect remarks(tab) == []
  save_draft(tab)
  expect billing(tab) == "Stage Door: 2 of 5" and notices(tab) == []
  expect your_gigs(tab) == ["Stage Door, Best 5 · Par 5, 2 moves in"]

  follow(tab, link_to(side_door()))
  expect notices(tab) == ["You already have this gig, as “Stage Door”."]
  expect billing(tab) == "Stage Door: 2 of 5"
  tab.click("Dismiss")

  choose(tab, 1, "Edit")
  tab.click("Move the bass down")
  reload(tab)
  expect remarks(tab) == [warning] and par_shown(tab) == "Par 6"
  save_draft(tab)
  expect billing(tab) == "Stage Door: 0 of 6" and your_gigs(tab) == ["Stage Door, Par 6"]
  click_through(tab, "N<ENN1")
  expect tab.texts(css(".score")) == ["6 moves, with a par of 6."]

  // Changing it back doesn't bring back what it had.
  choose(tab, 1, "Edit")
  tab.click("Move the bass up")
  save_draft(tab)
  expect your_gigs(tab) == ["Stage Door, Par 5"]
}

test "a change that's taken back before saving costs nothing, and nor does one that's canceled" {
  tab = with_side_door()
  choose(tab, 1, "Edit")
  tab.click("Move the bass down")
  if each(true, false) {
    tab.click("Cancel")
  } else {
    tab.click("Move the bass up")
    expect remarks(tab) == []
    save_draft(tab)
  }

  expect your_gigs(tab) == ["Side Door, Best 5 · Par 5, 2 moves in"]
}

test "an edited gig keeps its place in the list, and one edited into a double changes neither" {
  tab = with_side_door()
  follow(tab, link_to(copy_of(1)))
  choose(tab, 1, "Edit")
  set_choices(tab, :cleo, ["D", "A"])
  tab.type("Window", "Far side, by seat A")
  save_draft(tab)
  expect notices(tab) == ["You already have this gig, as “Sound Check”."]
  expect billing(tab) == "Sound Check: 0 of 6"
  tab.click("Dismiss")
  expect your_gigs(tab) == ["Side Door, Best 5 · Par 5, 2 moves in", "Sound Check, Par 6"]

  choose(tab, 1, "Edit")
  tab.click("Move the bass down")
  save_draft(tab)
  expect your_gigs(tab) == ["Side Door, Par 6", "Sound Check, Par 6"]
}

test "if storage is full, the gig that an edit was to replace isn't lost" {
  tab = with_side_door()
  choose(tab, 1, "Edit")
  tab.click("Move the bass down")
  tab.set_storage_full(true)
  save_draft(tab)
  expect billing(tab) == "Side Door: 0 of 6"
  expect tab.texts(css(".unsaved")) == ["Storage is full, so this gig isn't saved."]
  reload(tab)
  expect your_gigs(tab) == ["Side Door, Best 5 · Par 5, 2 moves in"]
}

// "Mine" is a copy of gig 1, with a best of 6 and 2 moves in. Its new title couldn't be saved.
fn with_unsaved_title() -> BrowserTab {
  tab = open_tab("/")
  book_from(tab, 1)
  tab.type("Title", "Mine")
  save_draft(tab)
  click_through(tab, "E>NNN1")
  choose(tab, 1, "Play")
  click_through(tab, "E>")
  tab.set_storage_full(true)
  choose(tab, 1, "Edit")
  tab.type("Title", "Mine, renamed")
  save_draft(tab)
  tab
}

test "a saved gig outlasts a new title and then a new puzzle, if neither could be saved" {
  tab = with_unsaved_title()
  choose(tab, 1, "Edit")
  tab.click("Move the bass down")
  expect par_shown(tab) == "Par 7"
  save_draft(tab)
  expect tab.texts(css(".unsaved")) == ["Storage is full, so this gig isn't saved."]
  reload(tab)
  expect your_gigs(tab) == ["Mine, Best 6 · Par 6, 2 moves in"]
}

test "Delete removes a saved gig whose new title couldn't be saved" {
  tab = with_unsaved_title()
  expect your_gigs(tab) == ["Mine, renamed, Best 6 · Par 6, 2 moves in"]
  delete(tab, 1)
  reload(tab)
  expect your_gigs(tab) == []
}

test "an edit of a gig that another tab has deleted books it again" {
  (first, second) = (with_side_door(), open_tab("/"))
  choose(first, 1, "Edit")
  reload(second)
  delete(second, 1)
  save_draft(first)
  expect billing(first) == "Side Door: 0 of 5" and your_gigs(second) == ["Side Door, Par 5"]
}

test "two tabs keep each other's gigs, and a finish of a replaced gig isn't the new one's best" {
  set_time_limit(120s)
  (first, second) = (open_tab("/"), open_tab("/"))
  book_from(first, 1)
  book_from(second, 12)
  set_choices(first, :cleo, ["A", "D"])
  second.click("Remove Cake")
  first.type("Window", "In the door")
  first.type("Title", "Side Door")
  for tab in [first, second] { save_draft(tab) }
  for tab in [first, second] {
    reload(tab)
    expect your_gigs(tab) == ["Side Door, Par 5", "'Round Midnight, Par 7"]
  }

  choose(second, 1, "Play")
  click_through(second, "<ENN")
  bass = second.attribute(css(".bass"), "style")
  choose(first, 1, "Edit")
  first.click("Move the bass down")
  save_draft(first)
  expect billing(second) == "Side Door: 4 of 5" and second.attribute(css(".bass"), "style") == bass
  click_through(second, "1")
  expect second.texts(css(".score")) == ["5 moves, with a par of 5."]
  for tab in [first, second] {
    reload(tab)
    expect your_gigs(tab) == ["Side Door, Par 6", "'Round Midnight, Par 7"]
  }
}
