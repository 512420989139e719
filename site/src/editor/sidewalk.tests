import test_tabs { BrowserTab, css, open_tab }
import ../helpers/editing { book_from, par_shown, remarks }
import ../helpers/pointing { Spot, drag, hold, let_go, move_to }

with test_tabs

// Where the bass and the furniture are drawn. A square is 100 wide, and seat A's is at the origin.
fn placed(tab: BrowserTab) -> Text {
  [".bass", ".furniture"].map(part => tab.attribute(css(part), "transform") else "").join(", ")
}

test "the buttons place the bass and the furniture, by the keyboard too, and keep to the sidewalk" {
  tab = open_tab("/")
  book_from(tab, 1)
  expect placed(tab) == "translate(-100 300) rotate(270), translate(300 208)"
  for _ in 0..2 {
    for label in ["bass left", "bass down", "hydrant right", "hydrant up"] {
      tab.press_in("Move the {label}", "enter")
    }
  }

  expect placed(tab) == "translate(-100 400) rotate(270), translate(400 208)"
  expect par_shown(tab) == "Par 7"
  tab.click("Turn the bass clockwise")
  expect placed(tab).starts_with("translate(-100 300) rotate(0)")
  tab.click("Turn the bass counterclockwise")
  expect placed(tab).starts_with("translate(-100 300) rotate(270)")
}

test "what's in the way of a door or of each other is named, and has no par" {
  tab = open_tab("/")
  book_from(tab, 1)
  tab.click("Move the bass up")
  expect remarks(tab) == [] and par_shown(tab) == "Par 7"
  tab.click("Move the bass right")
  expect remarks(tab) == ["The bass lies across an open door."]
  for _ in 0..3 { tab.click("Move the hydrant left") }
  expect remarks(tab) == [
    "A door would swing through the street furniture.",
    "The bass is on the street furniture.",
    "The bass lies across an open door.",
  ]
  expect par_shown(tab) == "No par yet" and tab.is_disabled("Save")
}

test "the bass and the furniture can be dragged, by a mouse or a finger" {
  tab = open_tab("/")
  book_from(tab, 1)

  // This takes the bass by its neck.
  drag(tab, [(-200, 300), (90, 420)])
  move_to(tab, (300, 390))
  expect placed(tab) == "translate(200 400) rotate(270), translate(300 208)"

  tab.resize(375, 667)
  drag(tab, [(300, 200), (-110, 0)], hand: :finger)
  expect placed(tab) == "translate(200 400) rotate(270), translate(-100 208)"
}

// Drags from a point of the picture to one of the window.
fn drag_out(tab: BrowserTab, from: Spot, x: F64, y: F64) {
  hold(tab, [from])
  tab.point_at(css("html"), x, y)
  let_go(tab)
}

test "what's dragged out of the picture ends on the nearest part of the sidewalk" {
  tab = open_tab("/")
  tab.resize(1366, 768)
  book_from(tab, 1)
  drag_out(tab, (-100, 300), 1365, 767)
  expect placed(tab) == "translate(300 400) rotate(270), translate(300 208)"
  expect par_shown(tab) == "Par 9"
  drag_out(tab, (300, 200), 0, 0)
  expect placed(tab) == "translate(300 400) rotate(270), translate(-200 208)"
  expect par_shown(tab) == "Par 9"
}
