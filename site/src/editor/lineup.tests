import random
import test_tabs { BrowserTab, becomes_true, css, open_blank_tab, open_tab, role, wait }
import ../booking/link { code_for }
import ../booking/samples { copy_of, pick, spot }
import ../helpers/booked_gigs { choose, follow, open_set_list, reload, your_gigs }
import ../helpers/editing { book_from, lineup, par_shown, remarks, set_choices, starts }
import ../helpers/playing { billing, click_through, open_gig, place_of }
import ../helpers/pointing { drag }

with test_tabs

test "Side Door is booked from gig 1, outlasts a reload as a draft, and is finished in 5" {
  tab = open_tab("/")
  book_from(tab, 1)
  expect par_shown(tab) == "Par 6"
  set_choices(tab, :cleo, ["A"])
  expect par_shown(tab) == "Can't be finished" and tab.is_disabled("Save")
  set_choices(tab, :cleo, ["A", "D"])
  tab.type("Window", "In the door")
  tab.type("Title", "Side Door")
  expect par_shown(tab) == "Par 5"

  reload(tab)
  expect tab.value("Title") == "Side Door" and par_shown(tab) == "Par 5"
  expect tab.count(css(".door .window")) == 1
  expect lineup(tab) == ["Cleo: Seat C: A D", "Otis: Seat A: B D", "Hazel: Seat E: D B"]
  tab.click("Save")
  click_through(tab, "<EN")
  expect place_of(tab, :cleo) == "seat A" and place_of(tab, :otis) == "seat B"
  click_through(tab, "N1")
  expect tab.count(css(".result .earned")) == 3
  open_set_list(tab)
  expect tab.texts(css(".total")) == ["0 of 36 stars"]
  expect your_gigs(tab) == ["Side Door, Best 5 · Par 5"]
}

test "moving Hazel above Otis makes another puzzle of gig 7, which a link gives to a friend" {
  title = `<b>Café & "Co" #1?`
  tab = open_tab("/")
  book_from(tab, 7)
  expect par_shown(tab) == "Par 11"
  tab.press_in("Move Hazel", "space")
  for key in ["up", "space"] { tab.press(key) }
  expect tab.texts(css(".entry b"))[..3] == ["Cleo", "Hazel", "Otis"] and par_shown(tab) == "Par 9"
  tab.type("Title", title)
  tab.click("Save")
  choose(tab, 1, "Copy link")

  friend = open_blank_tab(browser: "friend")
  follow(friend, "/#{(tab.copied() else "").cut('#').1 else ""}")
  expect billing(friend) == "{title}: 0 of 9"
  friend.click("Hint")
  expect becomes_true(10s, () => friend.has_text(css(".caption"), "You can finish in 9 moves."))
  click_through(friend, "E<NNW")
  expect [Who.hazel, :cleo, :otis, :dot].map(who => place_of(friend, who))
    == ["seat A", "seat D", "seat B", "seat G"]
  click_through(friend, "EWN1")
  expect friend.texts(css(".score")) == ["9 moves, with a par of 9."]

  open_gig(friend, 7)
  click_through(friend, "E<NNW")
  expect friend.texts(css(".caption b")) == ["Canceled"]
}

test "gig 12 without the cake keeps its title, and shares nothing with gig 12" {
  tab = open_tab("/")
  open_gig(tab, 12)
  click_through(tab, "NN<")
  book_from(tab, 12)
  rows = lineup(tab)
  expect rows[0] == "Cleo: Seat H: D G B" and rows[8] == "Sax case: Seat C: Otis Hazel"
  expect rows[5] == "Junior: Seat I: Wheel H G D" and rows[7] == "Cake: Floor by C: Otis"
  expect par_shown(tab) == "Par 24"
  tab.click("Remove Cake")
  expect par_shown(tab) == "Par 7"
  tab.click("Save")
  expect billing(tab) == "'Round Midnight: 0 of 7"
  click_through(tab, "NN<NN12")
  expect your_gigs(tab) == ["'Round Midnight, Best 7 · Par 7"]
  open_set_list(tab)
  expect tab.texts(css("ol > li:last-child .ticket > :not(.stars)"))
    == ["12. 'Round Midnight", "Par 24", "3 moves in"]
}

test "gig 3 keeps its letters in another cab, and a bag whose only lap has gone needs a choice" {
  tab = open_tab("/")
  book_from(tab, 3)
  before = lineup(tab)
  for cab in ["Sedan", "Bubble car"] {
    tab.click(cab)
    expect lineup(tab) == before
  }

  expect par_shown(tab) == "Par 7"
  tab.click("Add Cat")
  set_choices(tab, :cat, ["Cleo"])
  expect lineup(tab)[4] == "Cat: Seat E: Cleo" and par_shown(tab) == "Can't be finished"
  expect tab.is_disabled("Add Dot")
  tab.click("Remove Cleo")
  expect lineup(tab)[2] == "Snare: Seat A: Otis" and remarks(tab) == ["The cat needs a choice."]
  expect par_shown(tab) == "No par yet" and tab.is_disabled("Save")
  tab.click("Cancel")
  expect your_gigs(tab) == []
}

test "a rider is added and given choices by the keyboard, up to four and none twice" {
  tab = open_tab("/")
  book_from(tab, 1)
  tab.press_in("Add Junior", "enter")
  expect tab.is_focused("Junior's choices") and remarks(tab) == ["Junior needs a choice."]
  for key in ["e", "e", "w", "b", "a", "c"] {
    tab.type("Junior's choices", key)
    tab.press("enter")
  }

  expect lineup(tab)[3] == "Junior: Seat B: E Wheel B A" and remarks(tab) == []
  tab.type("Junior's start", "Seat C")
  expect remarks(tab) == ["Junior and Cleo traded places."] and starts(tab) == "B A E C"
}

test "only a bag is offered the floor, and only the laps of people aboard" {
  tab = open_tab("/")
  book_from(tab, 10)
  seats = "ABCDEFGHI".chars.list().map(letter => "Seat {letter}")
  expect tab.texts(css(".who-cleo select option")) == seats
  expect tab.texts(css(".who-cat select option")) == seats + ["Floor by A", "Floor by C"]
  tab.click("Satchel's choices")
  expect tab.texts(css("[role=listbox] [role=option]")) == ["Cleo", "Otis", "Morty", "Percy"]
}

test "a cab with nobody in it can be booked and played" {
  tab = open_tab("/")
  book_from(tab, 1)
  for name in ["Cleo", "Otis", "Hazel"] { tab.click("Remove {name}") }
  expect par_shown(tab) == "Par 6"
  tab.click("Save")
  click_through(tab, "E>NNN1")
  expect tab.texts(css(".score")) == ["6 moves, with a par of 6."]
}

test "choosing a start that's taken trades places, and the page says so until the next change" {
  tab = open_tab("/")
  book_from(tab, 11)
  tab.type("Cleo's start", "Seat A")
  expect starts(tab) == "A F C E G D B H" and par_shown(tab) == "Par 18"
  expect tab.texts(css(".remarks")) == ["Cleo and Otis traded places."]

  // The lamp is at the sidewalk's edge, so this changes nothing.
  tab.click("Move the street lamp down")
  expect remarks(tab) == ["Cleo and Otis traded places."]
  tab.type("Title", "")
  expect remarks(tab) == ["The gig needs a title."]
  tab.type("Cat's start", "Seat B")
  expect remarks(tab) == ["The cat and the sax case traded places.", "The gig needs a title."]
}

test "arrow keys that walk through a row's starts leave everyone on the way where they were" {
  set_time_limit(120s)
  tab = open_tab("/")
  book_from(tab, 11)
  tab.press_in("Cleo's start", "up")
  expect starts(tab) == "E A C F G D B H" and remarks(tab) == ["Cleo and Dot traded places."]
  tab.press("down")
  expect starts(tab) == "F A C E G D B H" and remarks(tab) == []
  for _ in 0..5 { tab.press("up") }
  expect starts(tab) == "A F C E G D B H" and par_shown(tab) == "Par 18"
  expect remarks(tab) == ["Cleo and Otis traded places."]

  // Leaving the row settles that trade.
  tab.focus("Title")
  tab.press_in("Cleo's start", "down")
  expect starts(tab) == "B F C E G D A H"

  // So does a finger's drag, which leaves the focus where it is.
  drag(tab, [(100, 200), (200, 200)], hand: :finger)
  tab.press("down")
  expect starts(tab) == "C F B E H D A G"
}

// Types into a select whose list is shut. Only Chromium answers that, and measuring asks for it.
fn type_keys(tab: BrowserTab, target: Str, name: Str) {
  _ = tab.bounding_box(target)
  tab.focus(target)
  for letter in name.lower_ascii().chars {
    tab.press(if letter == ' ' { "space" } else { "{letter}" })
  }
}

test "typing a start's name trades only with whoever is there" {
  tab = open_tab("/")
  book_from(tab, 11)
  type_keys(tab, "Cleo's start", "Seat A")
  expect starts(tab) == "A F C E G D B H" and par_shown(tab) == "Par 18"
  expect remarks(tab) == ["Cleo and Otis traded places."]
  tab.focus("Title")
  tab.click("Save")
  click_through(tab, "W>NSWNNWS>E>WENWN1")
  expect tab.count(css(".result .earned")) == 3
}

test "typing the name of a bag's seat trades only with that bag" {
  tab = open_tab("/")
  book_from(tab, 12)
  expect starts(tab) == "H G B D E I F Floor by C C A"
  type_keys(tab, "Cleo's start", "Seat A")
  expect starts(tab) == "A G B D E I F Floor by C C H" and par_shown(tab) == "Par 7"
  expect remarks(tab) == ["Cleo and the cat traded places."]
}

test "typing the name of a place on the floor trades only with the bag that's there" {
  tab = open_tab("/")
  book_from(tab, 12)
  type_keys(tab, "Cat's start", "Floor by C")
  expect starts(tab) == "H G B D E I F A C Floor by C" and par_shown(tab) == "Par 7"
  expect remarks(tab) == ["The cat and the cake traded places."]
}

test "a trade stays settled though the change that settled it is taken back" {
  tab = open_tab("/")
  book_from(tab, 11)
  tab.press_in("Cleo's start", "up")
  for (from, to) in [(0.0, 100.0), (100.0, 0.0)] { drag(tab, [(from, 0), (to, 0)], hand: :finger) }

  expect starts(tab) == "E A C F G D B H"
  tab.press("up")
  expect starts(tab) == "D A C F G E B H"
}

// Does something that settles a trade in Cleo's row, and leaves everyone where they are.
fn settle(tab: BrowserTab, way: Int) {
  match way {
    0 => for target in ["Title", "Cleo's start"] { tab.focus(target) }
    1 => for key in ["enter", "escape"] { tab.press(key) }
    2 => for key in ["alt+down", "escape"] { tab.press(key) }
    3 => {
      wait(2s)
      for key in ["space", "escape"] { tab.press(key) }
    }
    else => for (from, to) in [(0.0, 100.0), (100.0, 0.0)] {
      drag(tab, [(from, 0), (to, 0)], hand: :finger)
    }
  }
}

test "whatever keys choose a start, the draft is one trade from where it was last settled" {
  set_time_limit(5m)
  tab = open_tab("/")
  book_from(tab, 11)
  tab.focus("Cleo's start")
  var rng = random.new(each(1, 2, 3)), settled = starts(tab), steps = List.filled_by(20, it => it)
  rng.shuffle(edit steps)
  for step in steps {
    if step < 5 {
      settled = starts(tab)
      settle(tab, step)
    } else if step < 11 {
      type_keys(tab, "Cleo's start", pick(edit rng, ["S", "Seat ", "Seat A", "Seat D", "Seat H"]))
    } else {
      tab.press(["up", "up", "down", "down", "home", "end", "pagedown", "alt", "shift"][step - 11])
    }

    // Every seat is taken, and Cleo is first in the list.
    now = starts(tab)
    (from, to) = (settled[..1], now[..1])
    expect (step, now) == (step, settled.replace(from, "*").replace(to, from).replace("*", to))
  }
}

test "a bag on the floor is offered another bag's seat, but not a person's" {
  tab = open_tab("/")
  book_from(tab, 12)
  offered = css(".who-cake option:not([disabled])")
  expect tab.texts(offered) == ["Seat A", "Seat C", "Seat F", "Floor by A", "Floor by C"]
  tab.type("Cake's start", "Seat A")
  expect lineup(tab)[9] == "Cat: Floor by C: Cleo Junior" and tab.texts(offered).size == 11
}

test "a draft that an earlier version left with two in a seat still opens, and can be mended" {
  tab = open_tab("/")
  var shared = copy_of(1)
  shared.puzzle.riders[0].start = spot(0, 0)
  tab.store(:session, "draft", "\{\"code\":\"{code_for(shared)}\"}")
  reload(tab)
  expect remarks(tab) == ["Cleo and Otis both start in seat A."] and tab.is_disabled("Save")
  tab.type("Cleo's start", "Seat C")
  expect starts(tab) == "C A E" and remarks(tab) == [] and par_shown(tab) == "Par 6"
}
