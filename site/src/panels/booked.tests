import test_tabs { BrowserTab, css, open_tab }
import ../booking/link { code_for, id_for }
import ../booking/samples { copy_of, side_door, spot }
import ../helpers/booked_gigs {
  await_pars, choose, delete, follow, link_to, notices, open_set_list, reload, your_gigs,
}
import ../helpers/playing { billing, click_through, open_gig, standing }

with test_tabs

// A browser that has Side Door, and then a copy of gig 2, which is on the screen.
fn with_two_gigs() -> BrowserTab {
  tab = open_tab("/")
  for booking in [side_door(), copy_of(2)] { follow(tab, link_to(booking)) }
  tab
}

test "Your gigs lists each one oldest first, with its own best, stars and moves" {
  tab = open_tab("/")
  expect your_gigs(tab) == []
  for booking in [copy_of(2), side_door(), copy_of(1)] { follow(tab, link_to(booking)) }
  click_through(tab, "11E>NNN1")
  choose(tab, 2, "Play")
  click_through(tab, "<E")
  reload(tab)
  expect your_gigs(tab)
    == ["Scoot Over, Par 7", "Side Door, Par 5, 2 moves in", "Sound Check, Best 8 · Par 6"]

  // The twelve have gigs with the same titles and puzzles, and share nothing with these.
  open_set_list(tab)
  expect tab.count(css(".your-gigs .earned")) == 2 and tab.count(css("ol .earned")) == 0
  expect tab.texts(css(".total")) == ["0 of 36 stars"]
  expect tab.texts(css("ol .ticket small"))[0] == "Par 6"
  expect tab.texts(css(".ticket[aria-current='true'] b")) == ["Side Door"]
}

test "a gig can be picked before its par is known" {
  tab = with_two_gigs()
  open_gig(tab, 1)
  reload(tab)
  tab.click("Set list")
  expect tab.texts(css(".your-gigs small")) == ["Working out the par…", "Working out the par…"]
  tab.click(css(".your-gigs li:first-child .ticket"))
  await_pars()
  expect billing(tab) == "Side Door: 0 of 5"
}

test "Copy link gives the gig to another browser, with no moves or scores" {
  tab = with_two_gigs()
  choose(tab, 1, "Play")
  click_through(tab, "<ENN1")
  tab.press("z")
  choose(tab, 1, "Copy link")
  link = tab.copied() else panic("nothing was copied")
  expect notices(tab) == ["The link is copied."]
  expect link.starts_with("http") and link.ends_with(link_to(side_door()))
  friend = open_tab(link[link.size - link_to(side_door()).size..], browser: "friend")
  await_pars()
  expect your_gigs(friend) == ["Side Door, Par 5"]
}

test "Delete asks first, and takes the gig's best and moves with it" {
  tab = with_two_gigs()
  click_through(tab, "W>")
  choose(tab, 1, "Play")
  click_through(tab, "<ENN1")
  tab.press("z")
  choose(tab, 1, "Delete")
  expect tab.has_text(css("dialog.confirm"), "Delete “Side Door”?")
  tab.click("Cancel")
  expect your_gigs(tab)
    == ["Side Door, Best 5 · Par 5, 4 moves in", "Scoot Over, Par 7, 2 moves in"]

  delete(tab, 1)
  expect standing(tab) == "Gig 1 of 12: 0"
  id = id_for(side_door().puzzle)
  expect tab.stored_keys(:local)
    .all(key => not "{key} {tab.stored(:local, key) else ""}".contains(id))
  follow(tab, link_to(side_door()))
  expect your_gigs(tab) == ["Scoot Over, Par 7, 2 moves in", "Side Door, Par 5"]
}

test "a gig from a link outlasts reloads until it's deleted, and then comes back fresh" {
  tab = open_tab(link_to(side_door()))
  await_pars()
  click_through(tab, "<E")
  reload(tab)
  expect billing(tab) == "Side Door: 2 of 5"
  open_gig(tab, 2)
  reload(tab)
  expect standing(tab) == "Gig 2 of 12: 0"
  delete(tab, 1)
  reload(tab)
  expect your_gigs(tab) == [] and standing(tab) == "Gig 2 of 12: 0"
  follow(tab, link_to(side_door()))
  expect billing(tab) == "Side Door: 0 of 5"
}

fn stored(number: Int, code: Str) -> Text { "\{\"number\":{number},\"code\":\"{code}\"}" }

test "a damaged gig is left out, and costs no other" {
  tab = with_two_gigs()
  click_through(tab, "W>")
  var flawed = side_door()
  flawed.puzzle.riders[0].start = spot(0, 0)
  (id, code) = (id_for(side_door().puzzle), code_for(side_door()))
  tab.store(:local, id_for(flawed.puzzle), stored(1, code_for(flawed)))
  tab.store(:local, id, each("[not a gig", stored(1, code[1..]), stored(1, code_for(copy_of(3)))))
  reload(tab)
  expect billing(tab) == "Scoot Over: 2 of 7"
  expect your_gigs(tab) == ["Scoot Over, Par 7, 2 moves in"]
}

test "a stored gig that can't be finished says so and never opens, whatever par is claimed" {
  tab = with_two_gigs()
  var stuck = side_door()
  stuck.puzzle.riders[0].wishes = [spot(0, 0)]
  id = id_for(stuck.puzzle)
  tab.store(:local, id, stored(3, code_for(stuck)).replace("}", `,"par":5}`))
  tab.store(:local, "gig", id)
  reload(tab)
  expect notices(tab) == ["“Side Door” can't be finished."] and standing(tab) == "Gig 1 of 12: 0"
  tab.click("Dismiss")
  expect your_gigs(tab) == ["Side Door, Par 5", "Scoot Over, Par 7", "Side Door, Can't be finished"]
  open_set_list(tab)
  expect tab.is_disabled(css(".your-gigs li:last-child .ticket"))
}

test "a gig with the largest number there is doesn't stop another from being added" {
  tab = open_tab("/")
  number = each(Int.max_value(), (1 << 53) - 1)
  tab.store(:local, id_for(copy_of(2).puzzle), stored(number, code_for(copy_of(2))))
  follow(tab, link_to(side_door()))
  reload(tab)
  expect billing(tab) == "Side Door: 0 of 5"
}

test "a tab plays on in a gig that another has deleted, and keeps nothing of it" {
  (first, second) = (open_tab("/"), open_tab(link_to(side_door())))
  await_pars()
  click_through(second, "<EN")
  delete(first, 1)
  expect second.texts(css(".unsaved"))
    == ["Another tab changed or deleted this gig. It isn't saved."]
  click_through(second, "N1")
  expect second.texts(css(".score")) == ["5 moves, with a par of 5."]
  second.press("z")
  expect first.stored_keys(:local).all(key => not key.contains("booked/"))
  expect first.stored(:local, "scores") is none
}
