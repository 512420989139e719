import random
import test_tabs { BrowserTab, css, open_tab }
import ../booking/flaws { puzzle_flaws }
import ../booking/link { code_for }
import ../booking/par { rate }
import ../booking/puzzle { Booking }
import ../booking/samples { copy_of, fullest, pick }
import ../helpers/booked_gigs { await_pars, choose, reload, your_gigs }
import ../helpers/editing { book_from, lineup, par_shown, remarks, save_draft, starts }
import ../helpers/playing { click_through, place_of, standing }
import ../helpers/pointing { Hand, Spot, board, drag, hold, let_go, move_to, open_tab_for }
import ../words { start_name }

with test_tabs

// Where a part of the picture is put, in the drawing's units, to the nearest ten.
fn placed_at(tab: BrowserTab, selector: Str) -> Spot? {
  if tab.count(css(selector)) == 0 { return none }
  transform = tab.attribute(css(selector), "transform") else panic("{selector} isn't placed")
  numbers = transform.replace("translate(", "").replace(")", "").words().list().map(word => {
    ((word.to_float() else panic("{word} isn't a number")) / 10.0).round() * 10.0
  })

  (numbers[0], numbers[1])
}

fn rider_at(tab: BrowserTab, who: Who) -> Spot? { placed_at(tab, ".rider.who-{who.name}") }

fn marked(tab: BrowserTab) -> Spot? { placed_at(tab, ".landing") }

test "dropping Cleo on Hazel trades their places, and a reload keeps that" {
  tab = open_tab("/")
  book_from(tab, 11)
  expect par_shown(tab) == "Par 20"
  expect tab.texts(css(".remarks"))
    == ["Drag the riders, the bass or the street lamp to place them."]
  drag(tab, [(0, 200), (0, 100)])
  expect starts(tab) == "C A F E G D B H" and par_shown(tab) == "Par 16"
  expect tab.texts(css(".remarks")) == ["Cleo and Hazel traded places."]
  expect rider_at(tab, :cleo) == (0, 100) and rider_at(tab, :hazel) == (0, 200)
  rows = lineup(tab)
  expect rows[0] == "Cleo: Seat C: D F A"
  reload(tab)
  expect lineup(tab) == rows and par_shown(tab) == "Par 16"
}

test "only the drop changes the draft, and an edited gig warns until the trade is taken back" {
  set_time_limit(120s)
  tab = open_tab("/")
  book_from(tab, 11)
  hold(tab, [(0, 200), (100, 200)])
  expect marked(tab) == (100, 200) and rider_at(tab, :nana) == (100, 200)
  move_to(tab, (170, 220))
  expect marked(tab) == (200, 200) and rider_at(tab, :cleo) == (170, 220)
  expect starts(tab) == "F A C E G D B H" and par_shown(tab) == "Par 20"
  let_go(tab)
  expect starts(tab) == "H A C E G D B F" and par_shown(tab) == "Par 8"
  expect marked(tab) is none and rider_at(tab, :cleo) == (200, 200)
  save_draft(tab)
  click_through(tab, "NWWW<NN1")
  expect tab.count(css(".result .earned")) == 3

  choose(tab, 1, "Edit")
  drag(tab, [(0, 200), (200, 200)])
  expect par_shown(tab) == "Par 20"
  expect remarks(tab) == [
    "The cake and Cleo traded places.",
    "Saving this starts the gig afresh, without its best score or its moves.",
  ]
  drag(tab, [(200, 200), (0, 200)])
  expect par_shown(tab) == "Par 8" and remarks(tab) == ["The cake and Cleo traded places."]
  save_draft(tab)
  expect your_gigs(tab) is [gig] and gig.ends_with(", Best 8 · Par 8")
}

test "the sidewalk, her own seat and Escape leave Hazel be, and an empty seat is no trade" {
  tab = open_tab("/")
  book_from(tab, 1)
  for (x, y, escapes) in [(200.0, 300.0, false), (220.0, 120.0, false), (100.0, 100.0, true)] {
    hold(tab, [(200, 100), (x, y)])
    expect rider_at(tab, :hazel) == (x, y)
    if escapes {
      tab.press("escape")
      move_to(tab, (110, 110))
      expect marked(tab) is none and rider_at(tab, :hazel) == (200, 100)
    }

    let_go(tab)
    expect starts(tab) == "C A E" and rider_at(tab, :hazel) == (200, 100)
    expect par_shown(tab) == "Par 6" and remarks(tab) == []
  }

  drag(tab, [(200, 100), (100, 100)])
  expect starts(tab) == "C A D" and remarks(tab) == []
  expect par_shown(tab) == "Can't be finished" and tab.is_disabled("Save")
}

test "a finger drags the cake to the floor by A, and doesn't scroll the page" {
  set_time_limit(120s)
  tab = open_tab_for(:finger, size: (390, 760))
  book_from(tab, 12)
  landmarks = css(".editor, .board, .lineup")
  before = tab.bounding_boxes(landmarks)
  hold(tab, [(100, 100), (100, 0)], hand: :finger)
  expect marked(tab) == (100, 0)
  let_go(tab, hand: :finger)
  expect tab.bounding_boxes(landmarks) == before
  expect lineup(tab)[7] == "Cake: Floor by A: Otis" and par_shown(tab) == "Par 16"
  save_draft(tab)
  click_through(tab, "NNE><W<NESSENN12")
  expect tab.texts(css(".score")) == ["16 moves, with a par of 16."]
}

test "on a phone, the picture stays where it is while a drop's par is worked out" {
  set_time_limit(120s)
  tab = open_tab_for(each(Hand.finger, Hand.mouse))
  book_from(tab, 1)
  if each("Book", "Edit") == "Edit" {
    save_draft(tab)
    choose(tab, 1, "Edit")
  }

  drops: List<(Int, Spot, Spot)> = [
    (320, (0, 0), (100, 0)), (390, (0, 100), (0, 0)), (430, (200, 100), (100, 100)),
  ]

  for (width, from, to) in drops {
    tab.resize(width, 760)
    await_pars()
    before = tab.bounding_box(board)
    drag(tab, [from, to])
    expect tab.texts(css(".par")) == ["Working out the par…"]
    expect (width, tab.bounding_box(board)) == (width, before)
  }
}

test "nobody is dropped at the wheel, and no person ends up on the floor, and the page says why" {
  set_time_limit(120s)
  tab = open_tab("/")
  book_from(tab, 12)
  before = lineup(tab)
  refused: List<(Spot, Spot, Text)> = [
    ((200, 200), (300, 0), "Cleo can't start in the driver's seat."),
    ((100, 100), (300, 0), "The cake can't start in the driver's seat."),
    ((200, 200), (100, 0), "Cleo can't start on the floor."),
    ((200, 100), (100, 100), "Dot can't start on the floor."),
    ((100, 100), (100, 200), "Otis can't start on the floor."),
  ]

  for (from, to, why) in refused {
    hold(tab, [from, to])
    expect marked(tab) is none
    let_go(tab)
    expect remarks(tab) == [why]
    expect lineup(tab) == before and par_shown(tab) == "Par 24" and tab.is_enabled("Save")
  }

  drag(tab, [(0, 0), (100, 100)])
  expect remarks(tab) == ["The cat and the cake traded places."]

  // Neither of these is a change.
  drag(tab, [(0, 0), (20, 20)])
  drag(tab, [(0, 0), (-60, 0)])
  expect remarks(tab) == ["The cat and the cake traded places."] and rider_at(tab, :cake) == (0, 0)
}

const traded = "The cat and the cake traded places."
const refusal = "Cleo can't start in the driver's seat."
const no_room = "This cab has no room for Junior and the cat."

test "a refusal follows what was said of the last change, and the next change clears both" {
  set_time_limit(120s)
  tab = open_tab("/")
  book_from(tab, 12)
  drag(tab, [(0, 0), (100, 100)])
  drag(tab, [(200, 200), (300, 0)])
  expect remarks(tab) == [traded, refusal]
  drag(tab, [(200, 200), (220, 220)])
  expect remarks(tab) == [traded]
  tab.click("Checker")
  expect remarks(tab) == [no_room]
  drag(tab, [(200, 200), (200, 0)])
  expect remarks(tab) == [no_room, refusal]
  tab.type("Title", "Late Set")
  expect remarks(tab) == []
}

test "a button that changes nothing leaves only a trade said, and a drop in place clears a refusal" {
  set_time_limit(120s)
  tab = open_tab("/")
  book_from(tab, 12)
  drag(tab, [(0, 0), (100, 100)])
  drag(tab, [(200, 200), (300, 0)])
  tab.click("Van")
  expect remarks(tab) == [traded]
  tab.click("Checker")
  drag(tab, [(200, 200), (200, 0)])
  drag(tab, [(200, 200), (220, 220)])
  expect remarks(tab) == [no_room]
  tab.click("Checker")
  expect remarks(tab) == []
}

test "a drag that's interrupted changes nothing, and the next one works" {
  set_time_limit(120s)
  tab = open_tab("/")
  book_from(tab, 1)
  hold(tab, [(200, 100), (0, 0)], hand: :finger)
  expect marked(tab) == (0, 0)
  cause = each("canceled", "hidden", "changed")
  match cause {
    "canceled" => tab.cancel_touch()
    "hidden" => {
      tab.hide()
      tab.show()
    }
    else => tab.press_in("Move the bass down", "enter")
  }

  expect marked(tab) is none and rider_at(tab, :hazel) == (200, 100)
  if cause != "canceled" {
    move_to(tab, (0, 100), hand: :finger)
    let_go(tab, hand: :finger)
  }

  expect starts(tab) == "C A E" and remarks(tab) == []
  drag(tab, [(200, 100), (0, 0)])
  expect starts(tab) == "C E A"
}

test "a rider who is removed during their drag doesn't come back at the drop" {
  tab = open_tab("/")
  book_from(tab, 1)
  hold(tab, [(200, 100), each((200, 100), (0, 0))])
  tab.press_in("Remove Hazel", "enter")
  move_to(tab, (0, 100))
  let_go(tab)
  expect starts(tab) == "C A" and tab.count(css(".rider")) == 2
}

test "a second finger neither takes over a drag nor ends it" {
  tab = open_tab("/")
  book_from(tab, 1)
  hold(tab, [(200, 100), (0, 0)], hand: :finger)
  drag(tab, [(0, 100), (100, 100)], hand: :second_finger)
  expect starts(tab) == "C A E" and marked(tab) == (0, 0)
  let_go(tab, hand: :finger)
  expect starts(tab) == "C E A" and remarks(tab) == ["Hazel and Otis traded places."]
}

fn middle_of(cell: Cell) -> Spot { (F64(cell.x * 100), F64(cell.y * 100)) }

test "after each of a run of random drops, the picture, the rows and the par agree with a model" {
  set_time_limit(240s)
  var model = each(copy_of(10).puzzle, fullest())
  var rng = random.new(17), changes = 0
  tab = open_tab("/")
  code = code_for(Booking { title: "Shuffle", puzzle: model })
  tab.store(:session, "draft", "\{\"code\":\"{code}\"}")
  reload(tab)
  cab = model.model.cab()
  for _ in 0..12 {
    (from, to) = (pick(edit rng, cab.cabin.cells()), pick(edit rng, cab.outline().cells()))
    drag(tab, [middle_of(from), (middle_of(to).0 + 40.0, middle_of(to).1 - 40.0)])
    var swapped = model
    for edit rider in swapped.riders {
      if rider.start == :spot(from) {
        rider.start = :spot(to)
      } else if rider.start == :spot(to) {
        rider.start = :spot(from)
      }
    }

    if model.riders.any(rider => rider.start == :spot(from)) and puzzle_flaws(swapped) == [] {
      model = swapped
      changes += 1
    }

    rows = model.riders.map(rider => start_name(cab, rider.start).replace("Seat ", ""))
    expect starts(tab) == rows.join(" ") and tab.count(css(".rider")) == model.riders.size
    for rider in model.riders {
      expect rider.start is :spot(cell) and rider_at(tab, rider.who) == middle_of(cell)
    }

    expect par_shown(tab)
      == if rate(model) is :playable(it) { "Par {it.par}" } else { "Can't be finished" }
  }

  expect changes >= 3
}

test "in play, a rider can't be dragged" {
  tab = open_tab("/")
  drag(tab, [(200, 100), (100, 100)])
  expect place_of(tab, :hazel) == "seat E" and standing(tab) == "Gig 1 of 12: 0"
}
