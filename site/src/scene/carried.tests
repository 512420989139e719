import test_tabs { BrowserTab, css, open_tab, wait }
import ../helpers/playing { click_through, meter }
import ../helpers/pointing { drag, hold, let_go, move_to }

with test_tabs

// In the first gig the bass starts with its middle at (-100, 300), and its neck to the left.

fn is_drawn_at(tab: BrowserTab, pose: Str) -> Bool {
  tab.attribute(css(".bass"), "style") == "transform: {pose};"
}

test "one drag of the body makes a move for each square, rounding the last" {
  tab = open_tab("/")
  hold(tab, [(-60, 300), (110, 310)])
  expect meter(tab).moves == 1 and tab.is_visible("Preview")
  let_go(tab)
  expect meter(tab).moves == 2 and is_drawn_at(tab, "translate(100px, 300px) rotate(270deg)")
}

test "a short drag previews the move, and letting go puts the bass back" {
  tab = open_tab("/")
  hold(tab, [(-60, 300), (-30, 300)])
  expect tab.texts(css(".caption > *")) == ["Preview", "You slide right."]
  let_go(tab)
  expect meter(tab).moves == 0 and not tab.is_visible("Preview")
  expect is_drawn_at(tab, "translate(-100px, 300px) rotate(270deg)")
}

test "the neck pivots the bass when it's swung, and slides it when it's pushed" {
  tab = open_tab("/")
  drag(tab, [(-210, 300), (-105, 302)])
  expect is_drawn_at(tab, "translate(0px, 300px) rotate(270deg)")

  drag(tab, [(-110, 300), (-105, 270), (-30, 195)])
  expect meter(tab).moves == 2 and is_drawn_at(tab, "translate(0px, 300px) rotate(360deg)")
}

test "a drag stops at an obstacle, however far the pointer goes" {
  tab = open_tab("/")
  drag(tab, [(-60, 300), (-60, 50)])
  expect tab.texts(css(".caption > *")) == ["Canceled", "Clunk. The side of the cab is in the way."]
  expect meter(tab).moves == 1 and is_drawn_at(tab, "translate(-100px, 200px) rotate(270deg)")
}

test "a second finger neither moves the bass nor lets go of it" {
  tab = open_tab("/")
  hold(tab, [(-60, 300)], hand: :finger)
  drag(tab, [(-200, 300), (-200, 420)], hand: :second_finger)
  expect meter(tab).moves == 0
  move_to(tab, (20, 300), hand: :finger)
  let_go(tab, hand: :finger)
  expect meter(tab).moves == 1 and is_drawn_at(tab, "translate(0px, 300px) rotate(270deg)")
}

test "a drag is dropped if Undo moves the bass from under it" {
  tab = open_tab("/")
  tab.press("right")
  hold(tab, [(40, 300), (120, 300)])
  tab.press("z")
  move_to(tab, (260, 300))
  let_go(tab)
  expect meter(tab).moves == 0 and is_drawn_at(tab, "translate(-100px, 300px) rotate(270deg)")
}

test "a touch that's interrupted makes no move" {
  tab = open_tab("/")
  hold(tab, [(-60, 300), (20, 300)], hand: :finger)
  tab.cancel_touch()
  expect meter(tab).moves == 0 and is_drawn_at(tab, "translate(-100px, 300px) rotate(270deg)")
}

test "swinging the neck on round an obstacle doesn't pivot the bass the other way" {
  tab = open_tab("/")
  tab.press("right")

  // The open door stops a counterclockwise pivot, and nothing stops a clockwise one.
  drag(tab, [(-110, 300), (-105, 330), (0, 410), (110, 310), (108, 280)])
  expect meter(tab).moves == 1 and is_drawn_at(tab, "translate(0px, 300px) rotate(270deg)")
}

test "a swing of any size does what its button would, once for each quarter turn" {
  set_time_limit(120s)

  // With the door shut the bass can spin freely, and with it open each way is stopped somewhere.
  route = each("1E", "E")
  (button, sign) = each((">", 1.0), ("<", -1.0))
  (dragged, clicked) = (open_tab("/"), open_tab("/"))
  for degrees in [40, 120, 200, 280, 440] {
    for tab in [dragged, clicked] {
      tab.press("shift+r")
      click_through(tab, route)
    }

    // The middle of the bass is now at (0, 300).
    wait(1s)
    hold(dragged, [(-110, 300)])
    for so_far in 40..=degrees by 40 {
      angle = (sign * F64(so_far)).to_radians()
      move_to(dragged, (-110.0 * angle.cos(), 300.0 - 110.0 * angle.sin()))
    }

    let_go(dragged)
    click_through(clicked, button.repeat((degrees + 45) / 90))
    pose = clicked.attribute(css(".bass"), "style")
    expect (meter(dragged).moves, dragged.attribute(css(".bass"), "style"))
      == (meter(clicked).moves, pose)
  }
}

test "a drag that was dropped doesn't come back when the game returns to where it was" {
  tab = open_tab("/")
  hold(tab, [(-60, 300), (10, 300)])
  tab.press("1")
  move_to(tab, (-60, 300))
  tab.press("z")
  let_go(tab)
  expect meter(tab).moves == 0 and is_drawn_at(tab, "translate(-100px, 300px) rotate(270deg)")
}

test "once a key has played, undone or restarted, the rest of a drag does nothing" {
  set_time_limit(120s)
  tab = open_tab("/")
  for keys in ["shift+r", "z", "left", "1", "1 1", "1 z", "right left", "down z", "down shift+r"] {
    for drags_on in [false, true] {
      tab.press("shift+r")
      wait(1s)
      hold(tab, [(-60, 300), (10, 300)])
      for key in keys.words() { tab.press(key) }
      made = meter(tab).moves
      if drags_on { move_to(tab, (160, 300)) }
      let_go(tab)
      expect (keys, meter(tab).moves) == (keys, made)
    }
  }
}
