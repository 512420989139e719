import test_tabs { css, open_tab }
import ./helpers/playing { meter, standing }

with test_tabs

test "README.md's example finishes gig 1, key by key" {
  tab = open_tab("/")
  for (key, caption) in [
    ("right", "You slide right."),
    ("e", "You pivot clockwise."),
    ("up", "Cleo scoots to seat D."),
    ("up", "Otis scoots to seat B."),
    ("up", "You slide up."),
    ("1", "The door shuts, and you're off!"),
  ] {
    tab.press(key)
    expect tab.texts(css(".caption")) == [caption]
  }

  expect tab.texts(css(".score")) == ["6 moves, with a par of 6."]
  expect tab.count(css(".result .earned")) == 3
  tab.press("enter")
  expect standing(tab) == "Gig 2 of 12: 0"
}

test "a gig can be played by the keyboard alone" {
  tab = open_tab("/")
  for key in ["right", "e", "up", "w", "w", "1"] { tab.press(key) }
  expect tab.texts(css(".score")) == ["6 moves, with a par of 6."]

  // The cab has gone, so there's no door to open.
  tab.press("1")
  expect meter(tab).moves == 6
  tab.press("z")
  expect tab.count(css(".result")) == 0 and meter(tab).moves == 5
  tab.press("shift+r")
  expect meter(tab).moves == 0
}

test "Shift previews a move for as long as it's held" {
  tab = open_tab("/")
  tab.key_down("shift")
  tab.key_down("right")
  tab.key_up("right")
  expect tab.texts(css(".caption > *")) == ["Preview", "You slide right."]
  tab.key_up("shift")
  expect not tab.is_visible("Preview") and meter(tab).moves == 0
}

test "keys don't move the bass while the help is open" {
  tab = open_tab("/")
  tab.click("How to play")
  expect tab.is_visible("Shut or open the door")
  tab.press("right")
  tab.press("escape")
  tab.press("down")
  expect meter(tab).moves == 1 and tab.is_visible("You slide down.")
}

test "each key moves the bass its own way" {
  (key, pose) = each(
    ("q", "translate(0px, 300px) rotate(180deg)"),
    ("a", "translate(-100px, 300px) rotate(270deg)"),
    ("left", "translate(-100px, 300px) rotate(270deg)"),
    ("s", "translate(0px, 400px) rotate(270deg)"),
  )
  tab = open_tab("/")

  // The door has to be shut, or it would stop the pivot.
  tab.press("1")
  tab.press("d")
  tab.press(key)
  expect tab.attribute(css(".bass"), "style") == "transform: {pose};"
}
