import test_tabs { BrowserTab, css, open_blank_tab, open_tab, role, wait }
import ./booking/samples { copy_of, side_door, spot }
import ./helpers/booked_gigs { await_pars, follow, link_to, notices, reload }
import ./helpers/editing { book_from, save_draft }
import ./helpers/playing { billing, click_through, open_gig, standing }

with test_tabs

fn booked_keys(tab: BrowserTab) -> List<Text> {
  tab.stored_keys(:local).filter(key => key.contains("booked/"))
}

test "a link adds its gig and opens it, and a reload keeps to the gig on the screen" {
  tab = open_tab(link_to(side_door()))
  await_pars()
  expect billing(tab) == "Side Door: 0 of 5" and standing(tab) == "Your gig: 0"
  expect tab.address() == "/" and notices(tab) == []
  click_through(tab, "<E")
  reload(tab)
  expect billing(tab) == "Side Door: 2 of 5" and notices(tab) == []
  open_gig(tab, 2)
  reload(tab)
  expect standing(tab) == "Gig 2 of 12: 0"
}

test "a booked gig is played as the twelve are, and ends at the set list" {
  tab = open_tab("/")
  follow(tab, link_to(side_door()))
  click_through(tab, "<E")
  tab.hover("Slide up")
  expect tab.texts(css(".caption > *")) == ["Preview", "Cleo scoots to seat A and Otis to seat B."]
  for key in ["shift+r", "z"] { tab.press(key) }
  click_through(tab, "NN1")
  expect tab.texts(css(".score")) == ["5 moves, with a par of 5."]
  expect tab.count(css(".result .earned")) == 3 and not tab.is_visible("Next gig")
  tab.click("See the set list")
  expect tab.texts(css(".total")) == ["0 of 36 stars"]
  reload(tab)
  expect standing(tab) == "Gig 1 of 12: 0"
}

test "a link to a gig that's there under another title says so, and opens that one" {
  tab = open_tab("/")
  follow(tab, link_to(side_door()))
  click_through(tab, "<E")
  open_gig(tab, 2)
  tab.click("Set list")
  follow(tab, link_to(Booking { ..side_door(), title: "Stage Door" }))
  expect notices(tab) == ["You already have this gig, as “Side Door”."]
  expect billing(tab) == "Side Door: 2 of 5" and tab.count(css("dialog")) == 0
}

fn bad_link(fault: Str) -> Text {
  whole = link_to(side_door())
  var booking = side_door()
  match fault {
    "last character" => return whole[..whole.size - 1]
    "half" => return whole[..whole.size / 2]
    "nearly all" => return "/#gi"
    "not a code" => return "/#gig=%E0%<b>"
    "both in A" => booking.puzzle.riders[0].start = spot(0, 0)
    "at the wheel" => booking.puzzle.riders[0].start = spot(2, 0)
    "only A" => booking.puzzle.riders[0].wishes = [spot(0, 0)]
    "far away" => booking.puzzle.bass.middle.x = 1 << 52
    else => booking.title = "x".repeat(41)
  }

  link_to(booking)
}

test "a bad link says what's wrong, adds nothing, and leaves gig 1 under way" {
  set_time_limit(120s)
  tab = open_tab("/")
  click_through(tab, "E>N")
  (unreadable, rule) =
    ("This link is cut short, or can't be read.", "This link's gig breaks a rule.")
  for (fault, reason) in [
    ("last character", unreadable),
    ("half", unreadable),
    ("nearly all", unreadable),
    ("not a code", unreadable),
    ("both in A", "{rule} Cleo and Otis both start in seat A."),
    ("at the wheel", "{rule} Cleo can't start in the driver's seat."),
    ("only A", "This link's gig can't be finished."),
    ("far away", "{rule} The bass isn't wholly on the sidewalk."),
    ("long title", "{rule} The title has more than 40 characters."),
  ] {
    follow(tab, bad_link(fault))
    expect notices(tab) == ["{reason} Nothing was added."]
    expect standing(tab) == "Gig 1 of 12: 3" and booked_keys(tab) == [] and tab.address() == "/"
    tab.click("Dismiss")
  }

  click_through(tab, "NN1")
  expect tab.is_visible("Next gig")
}

test "a link that's cut short says so once, until the whole link is opened" {
  link = link_to(Booking { ..copy_of(1), title: "Mine" })
  tab = open_tab(link[..link.size - 5])
  follow(tab, link[..link.size - 9])
  wait(1m)
  expect notices(tab) == ["This link is cut short, or can't be read. Nothing was added."]
  expect tab.texts(css(".toast button")) == ["×"]
  follow(tab, link)
  expect billing(tab) == "Mine: 0 of 6" and notices(tab) == []
}

test "whichever link came before, the page says just what it would of the last one alone" {
  set_time_limit(120s)
  links = [
    bad_link("half"),
    bad_link("both in A"),
    bad_link("only A"),
    link_to(side_door()),
    link_to(copy_of(2)),
  ]
  (earlier, last, has_draft) = (links[each(0..5)], links[each(0..5)], each(false, true))

  // Side Door is a double. The tidy player dismisses all that's said of the earlier link.
  (tab, tidy) = (open_tab("/"), open_tab("/", browser: "tidy"))
  for player in [tab, tidy] {
    follow(player, link_to(side_door()))
    if has_draft { book_from(player, 1) }
    follow(player, earlier)
  }

  for _ in notices(tidy) {
    tidy.click(css(".toast:nth-child(1 of .toast) [aria-label=Dismiss]"))
  }

  for player in [tab, tidy] { player.visit(last) }
  expect notices(tab) == notices(tidy)
  await_pars()
  expect notices(tab) == notices(tidy)
}

test "opening a link leaves what was said of anything else" {
  tab = open_tab("/")
  for _ in 0..2 {
    book_from(tab, 1)
    save_draft(tab)
  }

  follow(tab, link_to(side_door()))
  expect notices(tab) == ["You already have this gig, as “Sound Check”."]
}

test "what's said of a link that was added goes by itself" {
  tab = open_tab("/")
  book_from(tab, 1)
  for _ in 0..2 { follow(tab, link_to(side_door())) }
  wait(9s)
  expect notices(tab).size == 2
  wait(2s)
  expect notices(tab) == []
}

test "after a bad link in a new tab, the booked gig that was on the screen comes back" {
  first = open_tab("/")
  follow(first, link_to(side_door()))
  click_through(first, "<")
  second = open_tab(bad_link(each("half", "only A")))
  await_pars()
  expect billing(second) == "Side Door: 1 of 5" and notices(second).size == 1
}

test "nothing can be played while a par is being worked out, and the wait can be called off" {
  tab = open_tab(link_to(side_door()))
  expect tab.texts(css(".waiting > *")) == ["Side Door", "Working out the par…", "Cancel"]
  tab.press("right")
  tab.click("Cancel")
  await_pars()
  expect standing(tab) == "Gig 1 of 12: 0" and booked_keys(tab) == [] and tab.address() == "/"
}

test "if storage is full a link's gig still plays, and the page says that it isn't saved" {
  tab = open_tab("/")
  tab.set_storage_full(true)
  follow(tab, link_to(side_door()))
  click_through(tab, "<E")
  expect tab.texts(css(".unsaved")) == ["Storage is full, so this gig isn't saved."]
  expect billing(tab) == "Side Door: 2 of 5" and booked_keys(tab) == []

  // Opening it again tries once more.
  tab.set_storage_full(false)
  follow(tab, link_to(side_door()))
  click_through(tab, "N")
  expect tab.count(css(".unsaved")) == 0
  reload(tab)
  expect billing(tab) == "Side Door: 3 of 5"
}

test "after the wait for a kept gig is called off, a reload opens the gig that showed instead" {
  tab = open_tab("/")
  follow(tab, link_to(side_door()))
  tab.reload()
  tab.click("Cancel")
  expect standing(tab) == "Gig 1 of 12: 0"
  reload(tab)
  expect standing(tab) == "Gig 1 of 12: 0"
}
