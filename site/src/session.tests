import test_tabs { BrowserTab, becomes_true, css, open_tab, wait }
import ./helpers/playing { click_through, meter, open_gig, place_of, standing }

with test_tabs

fn ask_for_hint(tab: BrowserTab) -> Text {
  tab.press("h")
  expect becomes_true(10s, () => tab.count(css(".caption .hint")) == 1)
  tab.texts(css(".caption span"))[0]
}

test "following the hints finishes a gig in par" {
  tab = open_tab("/")
  open_gig(tab, 3)
  expect ask_for_hint(tab).ends_with("You can finish in 7 moves.")
  for _ in 0..6 {
    _ = ask_for_hint(tab)
    tab.click(css(".hinted"))
  }

  expect ask_for_hint(tab) == "Shut the door. You can finish in 1 move."
  tab.click(css(".hinted"))
  expect tab.texts(css(".score")) == ["7 moves, with a par of 7."]
  tab.press("h")
  expect tab.count(css(".caption .hint")) == 0
}

test "a move that's made during a search calls it off" {
  tab = open_tab("/")
  open_gig(tab, 12)
  tab.press("h")
  expect tab.is_visible("Thinking…")
  tab.press("right")
  wait(5s)
  expect tab.texts(css(".caption > *")) == ["You slide right."] and tab.count(css(".hinted")) == 0
}

test "no hint outlasts the position that it was for, whether it was found or still being sought" {
  set_time_limit(120s)
  tab = open_tab("/")
  open_gig(tab, 12)
  tab.press("right")
  if each(true, false) {
    _ = ask_for_hint(tab)
    expect tab.count(css(".hinted")) == 1
  } else {
    tab.press("h")
    expect tab.is_visible("Thinking…")
  }

  match each("move", "undo", "restart", "other gig") {
    "move" => tab.press("left")
    "undo" => tab.press("z")
    "restart" => tab.press("shift+r")
    else => open_gig(tab, 1)
  }

  wait(5s)
  expect tab.count(css(".caption .hint, .hinted")) == 0 and not tab.is_visible("Thinking…")
  par = meter(tab).par
  expect ask_for_hint(tab).ends_with("You can finish in {par} moves.")
}

test "a hint in a lost game offers to undo back to where it can be won" {
  tab = open_tab("/")
  open_gig(tab, 9)
  click_through(tab, "N<WNNE1")
  expect ask_for_hint(tab) == "There's no way to finish from here."
  tab.click("Undo 2 moves")
  expect ask_for_hint(tab).contains("You can finish")
}

test "Undo brings back the run that Restart cleared, even after another or a canceled move" {
  tab = open_tab("/")
  click_through(tab, "E>N")
  for _ in 0..2 { tab.press("shift+r") }
  expect standing(tab) == "Gig 1 of 12: 0" and place_of(tab, :cleo) == "seat C"
  expect tab.texts(css(".caption > *"))
    == ["Back to the start. Undo can bring back the 3 moves that Restart cleared."]
  click_through(tab, "W")
  expect tab.texts(css(".caption > *")) == [
    "Canceled",
    "That's as far as you can lug it. Undo can bring back the 3 moves that Restart cleared.",
  ]

  tab.click("Undo")
  expect standing(tab) == "Gig 1 of 12: 3" and place_of(tab, :cleo) == "seat D"
  expect not tab.has_text(css(".caption"), "Undo")
  tab.click("Undo")
  expect standing(tab) == "Gig 1 of 12: 2"

  tab.click("Restart")
  click_through(tab, "E")
  tab.click("Undo")
  expect standing(tab) == "Gig 1 of 12: 0" and tab.is_disabled("Undo")
}

test "the offer to undo a Restart ends when the gig is left or the page is reloaded" {
  tab = open_tab("/")
  click_through(tab, "E>N")
  tab.click("Restart")

  // Neither a hint nor picking the same gig leaves it.
  _ = ask_for_hint(tab)
  open_gig(tab, 1)
  expect tab.is_enabled("Undo")

  if each(true, false) {
    tab.reload()
  } else {
    open_gig(tab, 2)
    expect tab.is_disabled("Undo")
    open_gig(tab, 1)
  }

  expect tab.is_disabled("Undo") and not tab.has_text(css(".caption"), "Undo")
  tab.press("z")
  expect standing(tab) == "Gig 1 of 12: 0"
}

test "a run that Undo has brought back outlasts a reload" {
  tab = open_tab("/")
  click_through(tab, "E>N")
  for key in ["shift+r", "z"] { tab.press(key) }
  tab.reload()
  expect standing(tab) == "Gig 1 of 12: 3"
}

test "restarting a finished gig makes no offer" {
  tab = open_tab("/")
  click_through(tab, "E>NNN1")
  tab.click(each("Restart", "Play it again"))
  expect tab.is_disabled("Undo") and not tab.has_text(css(".caption"), "Undo")
  tab.press("z")
  expect standing(tab) == "Gig 1 of 12: 0"
}
