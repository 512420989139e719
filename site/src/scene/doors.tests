import test_tabs { BrowserTab, css, open_blank_tab }
import ../helpers { click_through, open_gig }

with test_tabs

const board = css(".board")

fn open_on(is_phone: Bool, gig: Int) -> BrowserTab {
  tab = open_blank_tab()
  if is_phone {
    tab.add_touch_screen()
    tab.resize(390, 760)
  }

  tab.visit("/")
  open_gig(tab, gig)
  tab
}

// Clicks or taps the first point, or drags through them all.
fn touch(tab: BrowserTab, is_phone: Bool, points: [(F64, F64)]) {
  for index, (x, y) in points {
    match (is_phone, index) {
      (true, 0) => tab.finger_down(board, x, y)
      (true, _) => tab.finger_move(board, x, y)
      else => {
        tab.point_at(board, x, y)
        if index == 0 { tab.pointer_down() }
      }
    }
  }

  if is_phone { tab.finger_up() } else { tab.pointer_up() }
}

// The meter, and each door, as in "7: open shut".
fn state(tab: BrowserTab) -> Text {
  doors =
    tab.texts(css(".doors button")).map(it => if it.starts_with("Shut") { "open" } else { "shut" })
  "{tab.texts(css(".meter dd"))[0]}: {doors.join(" ")}"
}

// The middle of the bass is at (100, 200), and its neck is out of the back door.
fn with_neck_out(is_phone: Bool) -> BrowserTab {
  tab = open_on(is_phone, 4)
  click_through(tab, "WWW<ENN")
  tab
}

test "a door beside the neck, or shut over it, swings when it's clicked or tapped" {
  set_time_limit(120s)
  is_phone = each(false, true)
  tab = with_neck_out(is_phone)
  touch(tab, is_phone, [(145.0, 305.0)])
  expect state(tab) == "8: shut open"
  for x in [70.0, 130.0] {
    touch(tab, is_phone, [(x, 259.0)])
    expect state(tab) == "9: open open"
    tab.click("Undo")
  }

  touch(tab, is_phone, [(250.0, 305.0)])
  expect state(tab) == "9: shut shut" and tab.count(css(".result .earned")) == 3
}

test "the bass is dragged by any part of its squares, even where a door shows there" {
  set_time_limit(120s)
  is_phone = each(false, true)
  tab = with_neck_out(is_phone)
  for (x, y) in [(100.0, 341.0), (130.0, 320.0), (145.0, 305.0)] {
    touch(tab, is_phone, [(x, y), (x, y + 100.0)])
    expect state(tab) == "8: open open"
    expect tab.attribute(css(".bass"), "style")
      == "transform: translate(100px, 300px) rotate(180deg);"
    tab.click("Undo")

    // This one is only a preview.
    touch(tab, is_phone, [(x, y), (x, y + 30.0), (x, y)])
    expect state(tab) == "7: open open"
  }
}

test "a click on the neck doesn't swing the door that it hides" {
  is_phone = each(false, true)
  tab = with_neck_out(is_phone)
  click_through(tab, "1")
  touch(tab, is_phone, [(100.0, 259.0)])
  expect state(tab) == "8: shut open"
}

test "an open door takes a click by its hinge, though the next door is shut beside it" {
  tab = open_on(false, 4)
  click_through(tab, "2")
  touch(tab, false, [(156.0, 276.0)])
  expect state(tab) == "2: shut shut"
}
