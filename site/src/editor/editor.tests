import test_tabs { BrowserTab, css, open_tab, wait }
import ../booking/link { code_for }
import ../booking/samples { copy_of, side_door }
import ../gigs { gigs }
import ../helpers/booked_gigs { await_pars, follow, link_to, notices, reload, your_gigs }
import ../helpers/editing { book_from, par_shown, remarks }
import ../helpers/playing { billing, click_through, open_gig, standing }

with test_tabs

// What's drawn of the cab, the street and the riders, and where, in the play area's own units.
fn drawing(tab: BrowserTab) -> List<(Int, Int, Int)> {
  wait(1s)
  area = tab.bounding_box(css("#play-area"))
  parts = ".paint, .window, .leaf, .furniture, .rider .tag > rect, .letter rect, .bass .wood"
  share = 100.0 / area.width
  tab.bounding_boxes(css(parts)).map(
    box => (
      ((box.x - area.x) * share + 0.123).to_int_clamped(-999, 999),
      ((box.y - area.y) * share + 0.123).to_int_clamped(-999, 999),
      (box.width * share + 0.123).to_int_clamped(0, 999),
    )
  )
}

test "the editor opens on the current gig's start, drawn as it's played, with its title and par" {
  number = each(1, 6, 11, 12)
  tab = open_tab("/")
  open_gig(tab, number)
  (played, marks) = (drawing(tab), tab.texts(css(".board text")))
  tab.press("right")
  book_from(tab, number)
  expect par_shown(tab) == "Par {gigs[number - 1].par}" and remarks(tab) == []
  expect tab.value("Title") == gigs[number - 1].title
  expect drawing(tab) == played and tab.texts(css(".board text")) == marks
}

test "Save opens the gig with no moves, and Cancel changes nothing" {
  tab = open_tab("/")
  click_through(tab, "E>")
  book_from(tab, 1)
  tab.type("Window", "In the door")
  tab.type("Title", "was sad")
  tab.click("Cancel")
  expect billing(tab) == "Sound Check: 2 of 6" and your_gigs(tab) == []
  reload(tab)
  expect standing(tab) == "Gig 1 of 12: 2"

  book_from(tab, 1)
  tab.type("Title", "Two  Spaces")
  await_pars()
  tab.click("Save")
  expect standing(tab) == "Your gig: 0" and tab.count(css("dialog")) == 0
  reload(tab)
  expect your_gigs(tab) == ["Two Spaces, Par 6"]
}

test "a title that's missing or too long is named, and Save waits for a good one" {
  tab = open_tab("/")
  book_from(tab, 1)
  tab.type("Title", " ")
  expect par_shown(tab) == "Par 6" and tab.is_disabled("Save")
  expect remarks(tab) == ["The gig needs a title."]
  tab.type("Title", "é".repeat(41))
  expect remarks(tab) == ["The title has more than 40 characters."] and tab.is_disabled("Save")
  tab.type("Title", "é".repeat(40))
  expect remarks(tab) == [] and tab.is_enabled("Save")
}

test "while a par is being worked out, no earlier answer shows and Save is unavailable" {
  tab = open_tab("/")
  book_from(tab, 1)
  expect par_shown(tab) == "Par 6"
  tab.type("Window", "Far side, by seat B")
  expect tab.texts(css(".par")) == ["Working out the par…"] and tab.is_disabled("Save")

  // That search would end first, and find no finish.
  wait(6ms)
  tab.click("Checker")
  wait(6ms)
  expect tab.texts(css(".par")) == ["Working out the par…"] and tab.is_disabled("Save")
  tab.click("Bubble car")
  expect par_shown(tab) == "Can't be finished" and tab.is_disabled("Save")
  tab.type("Window", "Far side, by seat A")
  expect par_shown(tab) == "Par 6" and tab.is_enabled("Save")
}

test "the editor offers each cab's own windows, and says who has no room in a smaller one" {
  tab = open_tab("/")
  book_from(tab, 11)
  expect tab.texts(css("label option"))[..3]
    == ["Far side, by seat A", "Far side, by seat B", "Curb side, by seat H"]
  tab.click("Bubble car")
  expect remarks(tab)
    == ["The cat needs a choice.", "This cab has no room for Cleo, Nana and the cake."]
  expect par_shown(tab) == "No par yet" and tab.count(css(".rider")) == 5
}

test "a reload keeps the draft, flaws and all, and another tab has its own" {
  (first, second) = (open_tab("/"), open_tab("/"))
  book_from(first, 11)
  first.click("Bubble car")
  first.type("Title", "")
  book_from(second, 2)
  reload(first)
  expect remarks(first) == ["The gig needs a title.", "The cat needs a choice."]
  reload(second)
  expect second.value("Title") == "Scoot Over" and par_shown(second) == "Par 7"
}

test "a damaged draft is dropped, and one that storage won't take says so" {
  tab = open_tab("/")
  var twins = side_door()
  twins.puzzle.riders[1].who = :cleo
  tab.store(:session, "draft", each("[not a draft", "\{\"code\":\"{code_for(twins)}\"}"))
  reload(tab)
  tab.set_storage_full(true)
  book_from(tab, 1)
  expect remarks(tab) == ["Storage is full, so a reload will lose these changes."]
  await_pars()
  tab.click("Save")
  expect tab.texts(css(".unsaved")) == ["Storage is full, so this gig isn't saved."]
}

test "saving a double says so, and opens the one that's there" {
  tab = open_tab("/")
  follow(tab, link_to(Booking { ..copy_of(1), title: "Mine" }))
  click_through(tab, "E>")
  book_from(tab, 1)
  await_pars()
  tab.click("Save")
  expect notices(tab) == ["You already have this gig, as “Mine”."]
    and billing(tab) == "Mine: 2 of 6"
}

test "a link that's opened during a draft says that its gig is added, and the draft stays" {
  tab = open_tab("/")
  book_from(tab, 2)
  follow(tab, link_to(side_door()))
  expect notices(tab) == ["“Side Door” is open behind your draft. Cancel to see it."]
  expect tab.value("Title") == "Scoot Over"
  tab.click("Cancel")
  expect billing(tab) == "Side Door: 0 of 5"
}
