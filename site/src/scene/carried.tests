import test_tabs { BrowserTab, css, open_tab, wait }
import ../helpers/playing { click_through }

with test_tabs

// In the first gig the bass starts with its middle at (-100, 300), and its neck to the left.
const board = css(".board")

fn press_at(tab: BrowserTab, x: F64, y: F64) {
  tab.point_at(board, x, y)
  tab.pointer_down()
}

fn moves(tab: BrowserTab) -> Text { tab.texts(css(".meter dd"))[0] }

fn is_drawn_at(tab: BrowserTab, pose: Str) -> Bool {
  tab.attribute(css(".bass"), "style") == "transform: {pose};"
}

test "one drag of the body makes a move for each square, rounding the last" {
  tab = open_tab("/")
  press_at(tab, -60.0, 300.0)
  tab.point_at(board, 110.0, 310.0)
  expect moves(tab) == "1" and tab.is_visible("Preview")
  tab.pointer_up()
  expect moves(tab) == "2" and is_drawn_at(tab, "translate(100px, 300px) rotate(270deg)")
}

test "a short drag previews the move, and letting go puts the bass back" {
  tab = open_tab("/")
  press_at(tab, -60.0, 300.0)
  tab.point_at(board, -30.0, 300.0)
  expect tab.texts(css(".caption > *")) == ["Preview", "You slide right."]
  tab.pointer_up()
  expect moves(tab) == "0" and not tab.is_visible("Preview")
  expect is_drawn_at(tab, "translate(-100px, 300px) rotate(270deg)")
}

test "the neck pivots the bass when it's swung, and slides it when it's pushed" {
  tab = open_tab("/")
  press_at(tab, -210.0, 300.0)
  tab.point_at(board, -105.0, 302.0)
  tab.pointer_up()
  expect is_drawn_at(tab, "translate(0px, 300px) rotate(270deg)")

  press_at(tab, -110.0, 300.0)
  tab.point_at(board, -105.0, 270.0)
  tab.point_at(board, -30.0, 195.0)
  tab.pointer_up()
  expect moves(tab) == "2" and is_drawn_at(tab, "translate(0px, 300px) rotate(360deg)")
}

test "a drag stops at an obstacle, however far the pointer goes" {
  tab = open_tab("/")
  press_at(tab, -60.0, 300.0)
  tab.point_at(board, -60.0, 50.0)
  tab.pointer_up()
  expect tab.texts(css(".caption > *")) == ["Canceled", "Clunk. The side of the cab is in the way."]
  expect moves(tab) == "1" and is_drawn_at(tab, "translate(-100px, 200px) rotate(270deg)")
}

test "a second finger neither moves the bass nor lets go of it" {
  tab = open_tab("/")
  tab.finger_down(board, -60.0, 300.0)
  tab.finger_down(board, -200.0, 300.0, finger: 2)
  tab.finger_move(board, -200.0, 420.0, finger: 2)
  tab.finger_up(finger: 2)
  expect moves(tab) == "0"
  tab.finger_move(board, 20.0, 300.0)
  tab.finger_up()
  expect moves(tab) == "1" and is_drawn_at(tab, "translate(0px, 300px) rotate(270deg)")
}

test "a drag is dropped if Undo moves the bass from under it" {
  tab = open_tab("/")
  tab.press("right")
  press_at(tab, 40.0, 300.0)
  tab.point_at(board, 120.0, 300.0)
  tab.press("z")
  tab.point_at(board, 260.0, 300.0)
  tab.pointer_up()
  expect moves(tab) == "0" and is_drawn_at(tab, "translate(-100px, 300px) rotate(270deg)")
}

test "a touch that's interrupted makes no move" {
  tab = open_tab("/")
  tab.finger_down(board, -60.0, 300.0)
  tab.finger_move(board, 20.0, 300.0)
  tab.cancel_touch()
  expect moves(tab) == "0" and is_drawn_at(tab, "translate(-100px, 300px) rotate(270deg)")
}

test "swinging the neck on round an obstacle doesn't pivot the bass the other way" {
  tab = open_tab("/")
  tab.press("right")

  // The open door stops a counterclockwise pivot, and nothing stops a clockwise one.
  press_at(tab, -110.0, 300.0)
  for (x, y) in [(-105.0, 330.0), (0.0, 410.0), (110.0, 310.0), (108.0, 280.0)] {
    tab.point_at(board, x, y)
  }

  tab.pointer_up()
  expect moves(tab) == "1" and is_drawn_at(tab, "translate(0px, 300px) rotate(270deg)")
}

test "a swing of any size does what its button would, once for each quarter turn" {
  set_time_limit(120s)

  // With the door shut the bass can spin freely, and with it open each way is stopped somewhere.
  route = each("1E", "E")
  (button, sign) = each((">", 1.0), ("<", -1.0))
  (dragged, clicked) = (open_tab("/"), open_tab("/"))
  for degrees in [40, 120, 200, 280, 440] {
    for tab in [dragged, clicked] {
      tab.press("shift+r")
      click_through(tab, route)
    }

    // The middle of the bass is now at (0, 300).
    wait(1s)
    press_at(dragged, -110.0, 300.0)
    for so_far in 40..=degrees by 40 {
      angle = (sign * F64(so_far)).to_radians()
      dragged.point_at(board, -110.0 * angle.cos(), 300.0 - 110.0 * angle.sin())
    }

    dragged.pointer_up()
    click_through(clicked, button.repeat((degrees + 45) / 90))
    pose = clicked.attribute(css(".bass"), "style")
    expect (moves(dragged), dragged.attribute(css(".bass"), "style")) == (moves(clicked), pose)
  }
}

test "a drag that was dropped doesn't come back when the game returns to where it was" {
  tab = open_tab("/")
  press_at(tab, -60.0, 300.0)
  tab.point_at(board, 10.0, 300.0)
  tab.press("1")
  tab.point_at(board, -60.0, 300.0)
  tab.press("z")
  tab.pointer_up()
  expect moves(tab) == "0" and is_drawn_at(tab, "translate(-100px, 300px) rotate(270deg)")
}

test "once a key has played, undone or restarted, the rest of a drag does nothing" {
  set_time_limit(120s)
  tab = open_tab("/")
  for keys in ["shift+r", "z", "left", "1", "1 1", "1 z", "right left", "down z", "down shift+r"] {
    for drags_on in [false, true] {
      tab.press("shift+r")
      wait(1s)
      press_at(tab, -60.0, 300.0)
      tab.point_at(board, 10.0, 300.0)
      for key in keys.words() { tab.press(key) }
      made = moves(tab)
      if drags_on { tab.point_at(board, 160.0, 300.0) }
      tab.pointer_up()
      expect (keys, moves(tab)) == (keys, made)
    }
  }
}
