import test_tabs { BrowserTab, becomes_true, css, open_tab, wait }
import ./helpers { click_through, open_gig }

with test_tabs

fn ask_for_hint(tab: BrowserTab) -> Text {
  tab.press("h")
  expect becomes_true(10s, () => tab.count(css(".caption .hint")) == 1)
  tab.texts(css(".caption span"))[0]
}

test "following the hints finishes a gig in par" {
  tab = open_tab("/")
  open_gig(tab, 3)
  expect ask_for_hint(tab).ends_with("You can finish in 7 moves.")
  for _ in 0..6 {
    _ = ask_for_hint(tab)
    tab.click(css(".hinted"))
  }

  expect ask_for_hint(tab) == "Shut the door. You can finish in 1 move."
  tab.click(css(".hinted"))
  expect tab.texts(css(".score")) == ["7 moves, with a par of 7."]
  tab.press("h")
  expect tab.count(css(".caption .hint")) == 0
}

test "a move that's made during a search calls it off" {
  tab = open_tab("/")
  open_gig(tab, 12)
  tab.press("h")
  expect tab.is_visible("Thinking…")
  tab.press("right")
  wait(5s)
  expect tab.texts(css(".caption > *")) == ["You slide right."] and tab.count(css(".hinted")) == 0
}

test "no hint outlasts the position that it was for, whether it was found or still being sought" {
  set_time_limit(120s)
  tab = open_tab("/")
  open_gig(tab, 12)
  tab.press("right")
  if each(true, false) {
    _ = ask_for_hint(tab)
    expect tab.count(css(".hinted")) == 1
  } else {
    tab.press("h")
    expect tab.is_visible("Thinking…")
  }

  match each("move", "undo", "restart", "other gig") {
    "move" => tab.press("left")
    "undo" => tab.press("z")
    "restart" => tab.press("shift+r")
    else => open_gig(tab, 1)
  }

  wait(5s)
  expect tab.count(css(".caption .hint, .hinted")) == 0 and not tab.is_visible("Thinking…")
  par = tab.texts(css(".meter dd"))[1]
  expect ask_for_hint(tab).ends_with("You can finish in {par} moves.")
}

test "a hint in a lost game offers to undo back to where it can be won" {
  tab = open_tab("/")
  open_gig(tab, 9)
  click_through(tab, "N<WNNE1")
  expect ask_for_hint(tab) == "There's no way to finish from here."
  tab.click("Undo 2 moves")
  expect ask_for_hint(tab).contains("You can finish")
}
