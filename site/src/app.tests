import test_tabs { BoundingBox, BrowserTab, css, open_tab }
import ./booking/puzzle { Booking }
import ./booking/samples { fullest, side_door }
import ./helpers/booked_gigs { await_pars, choose, follow, link_to, open_set_list }
import ./helpers/editing { book_from }
import ./helpers/layout {
  is_inside, shows_every_rider, shows_whole_caption, window_heights, window_widths,
}
import ./helpers/playing { Meter, click_through, meter, open_gig }
import ./helpers/pointing { Hand, open_tab_for }

with test_tabs

test "the buttons move the bass, and the meter counts the moves that are made" {
  tab = open_tab("/")
  expect meter(tab) == Meter { moves: 0, par: 6 } and tab.is_disabled("Undo")
  tab.click("Slide right")
  tab.click("Pivot clockwise")
  expect tab.attribute(css(".bass"), "style") == "transform: translate(0px, 300px) rotate(360deg);"

  // The open door is in the way of this one.
  tab.click("Slide right")
  expect meter(tab) == Meter { moves: 2, par: 6 }
  tab.click("Undo")
  expect tab.attribute(css(".bass"), "style") == "transform: translate(0px, 300px) rotate(270deg);"
  tab.click("Restart")
  expect meter(tab) == Meter { moves: 0, par: 6 }
}

test "a door shuts by its button, and opens again by a click on the door itself" {
  tab = open_tab("/")
  tab.click("Shut door")
  expect tab.count(css(".door.open")) == 0 and tab.is_visible("Open door")
  tab.click(css(".door"))
  expect tab.count(css(".door.open")) == 1 and tab.is_visible("Shut door")
}

test "the list and the stage show where everyone is, and where they'd go" {
  tab = open_tab("/")
  expect tab.texts(css(".name small")) == ["seat C", "seat A", "seat E"]
  expect tab.texts(css(".tag text")) == ["D", "A", "B", "D", "D", "B"]
  for label in ["Slide right", "Pivot clockwise", "Slide up"] { tab.click(label) }
  expect tab.texts(css(".name small")) == ["seat D", "seat A", "seat E"]
  expect tab.texts(css(".riders .who-cleo .sr-only")) == ["seat D (already there)", "seat A"]
  expect tab.attribute(css(".rider.who-cleo"), "style")
    == "--delay: 0ms; transform: translate(100px, 100px);"
}

test "pointing at a rider numbers their choices on the seats" {
  tab = open_tab("/")
  expect tab.count(css(".rank")) == 0
  tab.hover(css(".riders li.who-otis"))
  expect tab.attribute(css(".rank", text: "1"), "transform") == "translate(100 0)"
  expect tab.attribute(css(".rank", text: "2"), "transform") == "translate(100 100)"
  tab.hover(css("h1"))
  expect tab.count(css(".rank")) == 0
}

test "pointing at a button previews its move, without making it" {
  tab = open_tab("/")
  for label in ["Slide right", "Pivot clockwise"] { tab.click(label) }
  tab.hover("Slide up")
  expect tab.texts(css(".caption > *")) == ["Preview", "Cleo scoots to seat D."]
  expect tab.attribute(css(".chain .ghost"), "transform") == "translate(0 200) rotate(0)"
  expect tab.attribute(css(".arrow.who-cleo"), "transform") == "translate(0 100) rotate(0)"
  expect meter(tab).moves == 2 and tab.texts(css(".name small"))[0] == "seat C"
  tab.hover(css("h1"))
  expect tab.texts(css(".caption > *")) == ["You pivot clockwise."]
}

test "a canceled move changes nothing, and shows who had nowhere to go" {
  tab = open_tab("/")
  open_gig(tab, 5)
  click_through(tab, "WW>N")
  expect tab.texts(css(".caption b")) == ["Canceled"] and meter(tab) == Meter { moves: 3, par: 11 }
  expect tab.texts(css(".name small"))
    == ["seat H", "seat D", "seat F", "seat E", "seat C", "seat G", "seat B"]
  expect tab.attribute(css(".protest"), "transform") == "translate(200 136)"
  expect tab.count(css(".refused .arrow")) == 2
}

test "a full lap and a folded seat are struck from the lists" {
  tab = open_tab("/")
  open_gig(tab, 9)
  click_through(tab, "NW>NNE")
  expect tab.texts(css(".name small"))
    == ["seat G", "seat E", "seat A", "Cleo's lap", "Hazel's lap"]
  expect tab.texts(css(".riders .who-horn .closed .sr-only"))
    == ["Cleo's lap (full)", "Hazel's lap (already there)"]
  expect tab.texts(css(".letter.down")) == ["C", "F"] and tab.count(css(".seat.folded")) == 2
  tab.click("Undo")
  expect tab.count(css(".seat.folded")) == 0 and tab.count(css(".rider.on-lap")) == 1
}

test "the sound stays off after a reload" {
  tab = open_tab("/")
  tab.click("Turn sound off")
  tab.reload()
  tab.click("Turn sound on")
  expect tab.is_visible("Turn sound off")
}

test "the busiest gig fits a phone, either way up" {
  (width, height) = each((360, 740), (800, 380))
  tab = open_tab("/")
  tab.resize(width, height)
  open_gig(tab, 12)
  expect not tab.overflows_horizontally(css("html"))
  stage = tab.bounding_box(css(".stage"))
  expect stage.y + stage.height <= F64(height)
}

test "no run of clicks and keys breaks the page" {
  set_time_limit(120s)
  tab = open_tab("/")
  open_gig(tab, each(1, 9, 12))
  tab.run_random_steps(60)
}

test "going from a crowded cab to a small one leaves no rider or door behind" {
  tab = open_tab("/")
  open_gig(tab, 12)
  expect tab.count(css(".rider")) == 10 and tab.count(css(".door")) == 2
  click_through(tab, "NN<")
  open_gig(tab, 1)
  expect tab.texts(css(".name b")) == ["Cleo", "Otis", "Hazel"] and tab.count(css(".rider")) == 3
  expect tab.texts(css(".doors button")) == ["Shut door"] and tab.count(css(".arrow")) == 0
}

test "the set list, the help and the sound can be clicked in a small window" {
  tab = open_tab("/")
  tab.resize(700, 600)
  expect not tab.bounding_box("Set list").overlaps(tab.bounding_box(css(".billing")))
  tab.click("Turn sound off")
  tab.click("How to play")
  tab.press("escape")
  open_gig(tab, 2)
  expect tab.texts(css(".billing h2")) == ["Scoot Over"] and tab.is_visible("Turn sound on")
}

test "in a window of any size, each panel holds its own contents, and none lies over another" {
  set_time_limit(120s)
  panels = css(".masthead, .billing, .stage, .controls, .tip, .riders")
  tab = open_tab("/")
  open_gig(tab, 12)

  height = window_heights[each(0..window_heights.size)]
  for width in window_widths {
    tab.resize(width, height)
    expect (width, tab.overflows_horizontally(panels)) == (width, false)
    boxes = tab.bounding_boxes(panels)
    for index, box in boxes { expect boxes[..index].all(other => not other.overlaps(box)) }
  }
}

// Whether all that's needed to play is in the window at once.
fn is_playable(tab: BrowserTab, width: Int, height: Int) -> Bool {
  window = BoundingBox { x: 0.0, y: 0.0, width: F64(width), height: F64(height) }
  needed = tab.bounding_boxes(css(".masthead, .meter, .scene, .caption, .controls button"))
  needed.all(box => is_inside(box, window)) and shows_whole_caption(tab)
}

test "on a phone the cab, a long caption and every button are in view, and the cab isn't shrunk" {
  // Buttons are taller on a touch screen.
  tab = open_tab_for(each(Hand.finger, Hand.mouse))
  tab.resize(375, 667)
  open_gig(tab, 12)
  for key in ["up", "up", "q"] { tab.press(key) }
  expect tab.texts(css(".caption"))[0].ends_with("The sax case goes on Otis's lap.")
  expect tab.bounding_boxes(css(".controls button")).size == 11
  expect is_playable(tab, 375, 667)
  expect tab.bounding_box(css(".paint")).width >= 277.5

  // This is the longest caption of all, and the shorter cabs need the whole height of the scene.
  for key in ["shift+r", "up", "e", "up"] { tab.press(key) }
  expect tab.has_text(css(".caption"), "Junior has nowhere to go") and is_playable(tab, 375, 667)
  expect tab.bounding_box(css(".scene")).height >= 373.5
}

test "every gig can be played on a phone without scrolling, either way up" {
  set_time_limit(120s)
  tab = open_tab_for(each(Hand.finger, Hand.mouse))
  var unplayable = List<Text>()
  for number in 1..=gigs.size {
    open_gig(tab, number)
    for (width, height) in [
      (375, 667), (375, 553), (320, 568), (360, 640), (390, 844), (667, 375),
    ] {
      tab.resize(width, height)
      if not is_playable(tab, width, height) { unplayable.push("{number} at {width} by {height}") }
    }
  }

  expect (unplayable.size, unplayable) == (0, [])
}

// The most riders that there can be, under a title of forty wide letters.
fn link_to_fullest(letter: Str) -> Text {
  link_to(Booking { title: letter.repeat(40), puzzle: fullest() })
}

test "at 1366 by 620 all eleven riders of the fullest gig show, even under a warning" {
  tab = open_tab("/")
  tab.resize(1366, 620)
  tab.set_storage_full(true)
  follow(tab, link_to_fullest(each("W", "🎷")))
  expect tab.count(css(".riders ul > li")) == 11 and tab.count(css(".unsaved")) == 1
  expect shows_every_rider(tab, 1366, 620)
}

test "the fullest gig can be played, listed and edited on a phone, either way up" {
  set_time_limit(120s)
  tab = open_tab_for(:finger, address: link_to_fullest("W"))
  await_pars()
  for (width, height) in [(375, 667), (320, 568), (667, 375)] {
    tab.resize(width, height)
    expect (width, is_playable(tab, width, height)) == (width, true)
    open_set_list(tab)
    expect not tab.overflows_horizontally(css("html, .set-list, .your-gigs li"))
    choose(tab, 1, "Edit")
    tab.tap("Remove Satchel")
    window = BoundingBox { x: 0.0, y: 0.0, width: F64(width), height: F64(height) }
    fixed = tab.bounding_boxes(css(".editor > header > *, .paint, #play-area, .remarks span"))
    expect (width, fixed.all(box => is_inside(box, window))) == (width, true)
    expect not tab.overflows_horizontally(css("html, .editor > header, .fields, .entry"))
    tab.tap("Cancel")
  }
}

test "no run of clicks and keys breaks the editor, or the list of booked gigs" {
  set_time_limit(120s)
  tab = open_tab("/")
  follow(tab, link_to(side_door()))
  match each("book", "edit", "list") {
    "book" => book_from(tab, 12)
    "edit" => choose(tab, 1, "Edit")
    else => open_set_list(tab)
  }

  tab.run_random_steps(60)
}
