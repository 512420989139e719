import test_tabs { BrowserTab, css, open_tab, wait }
import ../gigs { gigs }
import ../helpers/layout { is_inside }
import ../helpers/playing { click_through, meter, open_gig }

with test_tabs

// Where the middle of something is drawn, in half squares from the middle of seat A. An edge
// between two squares has one odd coordinate.
fn in_half_squares(tab: BrowserTab, selector: Str) -> (Int, Int) {
  wait(2s)
  seat = tab.bounding_boxes(css(".cushion"))[0]
  box = tab.bounding_box(css(selector))
  half_square = seat.height / 0.9 / 2.0
  x = (box.x + box.width / 2.0 - seat.x - seat.width / 2.0) / half_square
  y = (box.y + box.height / 2.0 - seat.y - seat.height / 2.0) / half_square
  (x.round().to_int_clamped(-99, 99), y.round().to_int_clamped(-99, 99))
}

test "the window, the doors and the seatbacks are drawn on the edges where the rules have them" {
  tab = open_tab("/")
  open_gig(tab, 7)
  expect in_half_squares(tab, ".window") == (2, -1)

  // The wagon's window is in its tailgate, which is hinged on the far side.
  open_gig(tab, 6)
  expect in_half_squares(tab, ".window") == (-2, 1)
  click_through(tab, "1")
  expect in_half_squares(tab, ".window") == (-1, 2) and in_half_squares(tab, ".door.open") == (3, 6)

  // The van's one folding seat is G.
  open_gig(tab, 10)
  expect in_half_squares(tab, ".seatback.folds") == (1, 4)
}

test "a bag shows whose laps it wants, and then travels with its holder" {
  tab = open_tab("/")
  open_gig(tab, 3)
  expect tab.count(css(".rider.who-snare .tag .who-cleo + .who-otis")) == 1
  click_through(tab, "NE>N")
  expect in_half_squares(tab, ".rider.who-cleo") == (0, 0)
    and in_half_squares(tab, ".rider.who-snare") == (1, 0)
  click_through(tab, "N")
  expect tab.texts(css(".name small")) == ["seat D", "seat E", "seat B", "Cleo's lap"]
  expect in_half_squares(tab, ".rider.who-cleo") == (2, 2)
    and in_half_squares(tab, ".rider.who-snare") == (3, 2)
  expect in_half_squares(tab, ".driver") == (4, 0)
}

test "a bag's arrow points to where its holder will be, and not to where they are" {
  tab = open_tab("/")
  open_gig(tab, 3)
  click_through(tab, "NE>")
  tab.hover("Slide up")

  // Cleo is in B, and is about to take the snare's own seat.
  expect in_half_squares(tab, ".arrow.who-snare .head").0 == 0
}

test "a neck that's poked in at the window isn't drawn through the open sliding door" {
  tab = open_tab("/")
  open_gig(tab, 11)
  click_through(tab, "W>N")
  wait(2s)
  expect meter(tab).moves == 3
  expect not tab.bounding_box(css(".leaf")).overlaps(tab.bounding_box(css(".wood")))
}

test "in every gig, an open sliding door is clear of the window and of every doorway" {
  set_time_limit(120s)
  tab = open_tab("/")
  for index, gig in gigs {
    if gig.level.street.cab.doors.all(door => door.hanging is not :sliding) { continue }
    open_gig(tab, index + 1)
    wait(1s)

    // The rules let the bass through all of these, as if the door weren't there.
    openings = tab.bounding_boxes(css(".window, .floor:has(+ .tread)"))
    leaf = tab.bounding_box(css(".sliding.open .leaf"))
    expect openings.size == gig.level.street.cab.doors.size + 1
    expect (gig.title, openings.count(opening => opening.overlaps(leaf))) == (gig.title, 0)
  }
}

test "the hatchback's front bumper isn't cut off" {
  tab = open_tab("/")
  tab.resize(1280, 800)
  open_gig(tab, 9)
  expect is_inside(tab.bounding_box(css(".chrome")), tab.bounding_box(css(".scene")))
}

test "in every gig the whole cab and the whole play area show, in a stage of any shape" {
  set_time_limit(120s)
  tab = open_tab("/")
  var cut_off = List<Text>()
  for index, gig in gigs {
    open_gig(tab, index + 1)
    for (width, height) in [
      (1280, 800), (1920, 560), (900, 1000), (641, 1000), (375, 667), (800, 380),
    ] {
      tab.resize(width, height)
      scene = tab.bounding_box(css(".scene"))
      parts = tab.bounding_boxes(css(".paint, .chrome, .tires, .shade, .leaf, .window, #play-area"))
      if not parts.all(part => is_inside(part, scene)) {
        cut_off.push("{gig.title} at {width} by {height}")
      }
    }
  }

  expect cut_off == []
}
