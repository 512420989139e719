import test_tabs { BrowserTab, becomes_true, css, open_tab }
import ../gigs { gigs }
import ../helpers/layout { shows_whole_caption, window_heights, window_widths }
import ../helpers/playing { button_for, click_through, moves_of, open_gig }
import ../rules/level { Position }
import ../rules/moves { Trial, attempt }

with test_tabs

test "a long chain's caption shows to its end in a small window" {
  tab = open_tab("/")
  tab.resize(700, 600)
  open_gig(tab, 12)
  click_through(tab, "NN<")
  expect tab.texts(css(".caption"))[0].ends_with("The sax case goes on Otis's lap.")
  expect shows_whole_caption(tab)
  expect tab.bounding_box(css(".caption")).y + tab.bounding_box(css(".caption")).height <= 600.0
}

// The last move of `route`, in the gig with this number, gets a caption of `size` letters.
data Telling { number: Int = 0, route: Text = "", size: Int = 0 }

// Tries every move from every position of every gig, for the longest caption of a move that's
// made, or of one that's canceled.
fn longest_telling(is_done: Bool) -> Telling {
  var longest = Telling {}
  for index, gig in gigs {
    level = gig.level
    letters = "NESW><123456789"[..6 + level.street.cab.doors.size]
    var routes = Map<Position, Text>(), next = 0
    routes[level.start()] = ""
    while next < routes.size {
      (before, so_far) = (copy routes.key_at(next), copy routes.value_at(next))
      next += 1
      if level.is_solved(before) { continue }
      for i, move in moves_of(level, letters) {
        route = so_far + letters[i..i + 1]
        trial = Trial { before, move, outcome: attempt(level, before, move) }
        size = narrate(level, trial).size
        if trial.is_done() == is_done and size > longest.size {
          longest = Telling { number: index + 1, route, size }
        }

        if trial.outcome is :done(after, _) and not routes.has(after) { routes[after] = route }
      }
    }
  }

  longest
}

// Brings up the longest caption of each kind.
fn bring_up(tab: BrowserTab, kind: Str) {
  match kind {
    "Canceled" => {
      Telling { number, route, .. } = longest_telling(false)
      open_gig(tab, number)
      click_through(tab, route)
    }
    "Preview" => {
      Telling { number, route, .. } = longest_telling(true)
      open_gig(tab, number)
      click_through(tab, route[..route.size - 1])

      // The pointer is put where no button will come under it as the window changes.
      tab.point_at(css("html"), 0.0, 0.0)
      tab.focus(button_for(Char(route[route.size - 1])))
    }
    "no way to finish" => {
      open_gig(tab, 9)
      click_through(tab, "N<WNNE1")
      tab.press("h")
    }
    else => for key in ["right", "shift+r", "left"] { tab.press(key) }
  }

  expect becomes_true(10s, () => tab.has_text(css(".caption"), kind))
}

// A board that changed its size with the words would move under a hand that's dragging the bass.
test "in a window of any size, the longest captions show whole, and leave the board where it is" {
  set_time_limit(120s)
  kind = each("Canceled", "Preview", "no way to finish", "Restart cleared")
  (tab, idle) = (open_tab("/"), open_tab("/", browser: "other"))
  bring_up(tab, kind)
  var cut_off = List<(Int, Int)>(), moved = List<(Int, Int)>()
  for height in window_heights {
    for width in window_widths {
      for it in [tab, idle] { it.resize(width, height) }
      if not shows_whole_caption(tab) { cut_off.push((width, height)) }
      if tab.bounding_box(css(".caption")).height != idle.bounding_box(css(".caption")).height {
        moved.push((width, height))
      }
    }
  }

  expect tab.has_text(css(".caption"), kind)
  expect (cut_off, moved) == ([], [])
}
