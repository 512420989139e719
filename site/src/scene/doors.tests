import random
import test_tabs { BoundingBox, BrowserTab, css }
import ../gigs { gigs }
import ../helpers/playing { click_through, meter, open_gig }
import ../helpers/pointing { Hand, Spot, click_at, drag, hold, let_go, open_tab_for }
import ../rules/bass { Bass }
import ../rules/game { Game }
import ../rules/level { Level }
import ../rules/moves { Move }
import ../rules/shorthand { spell }
import ../rules/solver { advise }
import ./geometry { Point, cell_at, center, frame }

with test_tabs

// A finger is tried on a phone's screen.
fn open_gig_for(hand: Hand, number: Int) -> BrowserTab {
  tab = open_tab_for(hand, size: if hand is :finger { (390, 760) } else { none })
  open_gig(tab, number)
  tab
}

// What the buttons say of each door, as in "open shut".
fn doors_shown(tab: BrowserTab) -> Text {
  labels = tab.texts(css(".doors button"))
  labels.map(it => if it.starts_with("Shut") { "open" } else { "shut" }).join(" ")
}

// The middle of the bass is at (100, 200), and its neck is out of the back door.
fn with_neck_out(hand: Hand) -> BrowserTab {
  tab = open_gig_for(hand, 4)
  click_through(tab, "WWW<ENN")
  tab
}

test "a door beside the neck, or shut over it, swings when it's clicked or tapped" {
  set_time_limit(120s)
  hand = each(Hand.mouse, Hand.finger)
  tab = with_neck_out(hand)
  click_at(tab, (145, 305), hand: hand)
  expect meter(tab).moves == 8 and doors_shown(tab) == "shut open"
  for x in [70.0, 130.0] {
    click_at(tab, (x, 259), hand: hand)
    expect meter(tab).moves == 9 and doors_shown(tab) == "open open"
    tab.click("Undo")
  }

  click_at(tab, (250, 305), hand: hand)
  expect meter(tab).moves == 9
    and doors_shown(tab) == "shut shut"
    and tab.count(css(".result .earned")) == 3
}

test "the bass is dragged by any part of its squares, even where a door shows there" {
  set_time_limit(120s)
  hand = each(Hand.mouse, Hand.finger)
  tab = with_neck_out(hand)
  for (x, y) in [(100.0, 341.0), (130.0, 320.0), (145.0, 305.0)] {
    drag(tab, [(x, y), (x, y + 100.0)], hand: hand)
    expect meter(tab).moves == 8 and doors_shown(tab) == "open open"
    expect tab.attribute(css(".bass"), "style")
      == "transform: translate(100px, 300px) rotate(180deg);"
    tab.click("Undo")

    // This one is only a preview.
    drag(tab, [(x, y), (x, y + 30.0), (x, y)], hand: hand)
    expect meter(tab).moves == 7 and doors_shown(tab) == "open open"
  }
}

test "a press on a door beside the neck swings nothing if a key or an interruption comes first" {
  tab = with_neck_out(:mouse)
  hold(tab, [(145, 305)])
  tab.press("2")
  let_go(tab)
  expect meter(tab).moves == 8 and doors_shown(tab) == "open shut"
  tab.click("Undo")
  hold(tab, [(145, 305)], hand: :finger)
  tab.cancel_touch()
  expect meter(tab).moves == 7 and doors_shown(tab) == "open open"
  click_at(tab, (145, 305), hand: :finger)
  expect meter(tab).moves == 8 and doors_shown(tab) == "shut open"
}

test "a click on the neck doesn't swing the door that it hides" {
  hand = each(Hand.mouse, Hand.finger)
  tab = with_neck_out(hand)
  click_through(tab, "1")
  click_at(tab, (100, 259), hand: hand)
  expect meter(tab).moves == 8 and doors_shown(tab) == "shut open"
}

test "an open door takes a click by its hinge, though the next door is shut beside it" {
  tab = open_gig_for(:mouse, 4)
  click_through(tab, "2")
  click_at(tab, (156, 276))
  expect meter(tab).moves == 2 and doors_shown(tab) == "shut shut"
}

// Where the doors are, in the drawing's units.
fn leaves_of(tab: BrowserTab, level: Level) -> List<BoundingBox> {
  (drawn, area) = (tab.bounding_box(css("#play-area")), frame(level.street.area))
  scale = area.width / drawn.width
  tab.bounding_boxes(css(".leaf")).map(box => BoundingBox {
    x: area.x + (box.x - drawn.x) * scale,
    y: area.y + (box.y - drawn.y) * scale,
    width: box.width * scale,
    height: box.height * scale,
  })
}

fn is_near(box: BoundingBox, distance: F64, x: F64, y: F64) -> Bool {
  box.overlaps(BoundingBox {
    x: x - distance,
    y: y - distance,
    width: 2.0 * distance,
    height: 2.0 * distance,
  })
}

// The body fills most of its two squares, apart from its shoulders. The neck is a thin strip.
fn may_hide(bass: Bass, x: F64, y: F64) -> Bool {
  (dx, dy) = (x - center(bass.middle).x, y - center(bass.middle).y)
  along = dx * F64(bass.heading.dx) + dy * F64(bass.heading.dy)
  across = (dx * F64(bass.heading.dy) - dy * F64(bass.heading.dx)).abs()
  along.abs() < 152.0 and across < if along > 54.0 { 16.0 } else { 50.0 }
}

// Two points of a door that show, and are in one of the bass's squares or close to another door. If
// there are none, it's any one that shows.
fn draw_points(edit rng: random.Rng, tab: BrowserTab, game: Game, door: Int) -> List<Spot> {
  var others = leaves_of(tab, game.level), shown = List<Spot>()
  (leaf, bass) = (others.remove(door), game.position.bass)
  for across in [0.2, 0.8] {
    for along in [0.08, 0.16, 0.3, 0.5, 0.7, 0.84, 0.92] {
      (right, down) = if leaf.width > leaf.height { (along, across) } else { (across, along) }
      (x, y) = (leaf.x + right * leaf.width, leaf.y + down * leaf.height)
      if may_hide(bass, x, y) or others.any(other => is_near(other, 1.0, x, y)) { continue }
      shown.push((x, y))
    }
  }

  rng.shuffle(edit shown)
  crowded = shown.filter(((x, y)) => {
    others.any(other => is_near(other, 20.0, x, y))
      or (cell_at(Point { x, y }, game.level.street.area) is some(cell) and bass.cells().has(cell))
  })

  if crowded.is_empty() { shown[..min(shown.size, 1)] } else { crowded[..min(crowded.size, 2)] }
}

fn doors_of(game: Game) -> Text {
  doors = game.level.street.cab.doors.map(door => if game.position.open.has(door) {
    "open"
  } else {
    "shut"
  })

  doors.join(" ")
}

test "in every gig, a door that shows swings or says why not, whatever is beside it" {
  set_time_limit(5m)
  number = each(1..=gigs.size)
  var game = Game(gigs[number - 1].level), rng = random.new(number), tried = 0
  hand: Hand = if number % 3 == 0 { :finger } else { :mouse }
  doors = game.level.street.cab.doors
  tab = open_gig_for(hand, number)
  :route(route) = advise(game) else panic("there's no way to finish")

  // The doors first go through each way of being open and shut.
  for move in (doors + doors).map(door => Move.swing(door)) + route {
    for index, door in doors {
      for point in draw_points(edit rng, tab, game, index) {
        tried += 1
        click_at(tab, point, hand: hand)
        var after = copy game
        is_made = after.play(:swing(door)) is :done(_, _)
        expect (point, meter(tab).moves, doors_shown(tab))
          == (point, after.moves(), doors_of(after))
        expect tab.has_text(css(".caption"), "Canceled") == not is_made

        // Asking for a hint clears a refusal from the caption.
        tab.press(if is_made { "z" } else { "h" })
      }
    }

    if game.play(move) is :done(_, _) { click_through(tab, spell(game)[game.moves() - 1..]) }
  }

  expect tried > 0 and tab.count(css(".result")) == 1
}
