import test_tabs { BrowserTab, css, open_tab }
import ../gigs { gigs }
import ../helpers/layout { shows_every_rider }
import ../helpers/marks { expected_marks, read_marks, who_is }
import ../helpers/playing { click_through, open_gig }

with test_tabs

fn row(index: Int) -> Text { ".riders ul > li:nth-child({index + 1})" }

fn chips(tab: BrowserTab, index: Int) -> List<Text> { read_marks(tab, "{row(index)} .wish") }

test "the chips show a seat's letter, the driver's wheel or the face of a lap's owner" {
  tab = open_tab("/")
  open_gig(tab, 8)
  expect List.filled_by(7, index => chips(tab, index).join(" "))
    == ["E H C", "D G B", "E D H", "F D H", "@ F G E", "Cleo Hazel", "Junior"]
}

test "in every gig, the list reads downward in the riders' order, and across in their choices'" {
  set_time_limit(120s)
  tab = open_tab("/")
  for number, gig in gigs {
    open_gig(tab, number + 1)
    riders = gig.level.riders
    expect tab.texts(css(".riders .name b")) == riders.map(rider => "{rider.who.label}")
    rows = tab.bounding_boxes(css(".riders ul > li"))
    for index, rider in riders {
      expect index == 0 or rows[index - 1].y + rows[index - 1].height <= rows[index].y
      expect who_is(tab, "{row(index)} > .portrait .figure") == rider.who
      expect chips(tab, index) == expected_marks(gig.level, index)
    }
  }
}

test "a choice that's closed keeps its place among the chips, and is the one that's marked" {
  tab = open_tab("/")
  open_gig(tab, 9)
  click_through(tab, "NW>NNE")

  // Cleo is in G, and C has folded.
  expect chips(tab, 0) == ["G", "E", "C"]
  expect tab.texts(css("{row(0)} .current .chip")) == ["G"]
  expect tab.texts(css("{row(0)} .closed:not(.current) .chip")) == ["C"]
}

test "the driver's seat is struck out, and so is a seat that a previewed move would cover" {
  tab = open_tab("/")
  struck = css(".closed:not(.current) .sr-only")
  click_through(tab, "E>N")
  expect tab.count(struck) == 0
  tab.hover("Slide down")
  expect tab.count(struck) == 0
  tab.hover("Slide up")
  expect tab.texts(struck) == ["seat A (under the bass)"]

  // This would cover D, but the door and the side of the cab stop it.
  tab.hover("Slide right")
  expect tab.count(struck) == 0
  open_gig(tab, 8)
  expect read_marks(tab, "{row(4)} .closed:not(.current)") == ["@"]
}

test "a seat that the bass is about to leave isn't struck out for the rider who then takes it" {
  tab = open_tab("/")
  open_gig(tab, 7)
  click_through(tab, "N<NS><N")

  // Hazel is in A, and her list is A, C, G. The neck is on C.
  struck = css("{row(2)} .closed:not(.current) .chip")
  expect tab.count(struck) == 0

  // This slide takes the bass off C, and onto G.
  tab.hover("Slide right")
  expect tab.texts(struck) == ["G"]
  tab.click("Slide right")
  expect tab.texts(css("{row(2)} .name small")) == ["seat C"]
}

test "the preview of a move that would be canceled strikes out the seats that the bass would cover" {
  tab = open_tab("/")
  open_gig(tab, 5)
  click_through(tab, "WW>")
  tab.hover(css("h1"))
  struck = ".closed:not(.current) .sr-only"
  expect tab.count(css(struck)) == 0

  tab.hover("Slide up")
  expect tab.texts(css(".riders li.who-cleo {struck}")) == ["seat F (under the bass)"]
  expect tab.texts(css(".riders li.who-hazel {struck}")) == ["seat F (under the bass)"]
  expect tab.count(css(struck)) == 2
  expect tab.texts(css(".caption > *")) == [
    "Preview",
    "Cleo has nowhere to go: seat F is under the bass and seat D was just taken. So nobody moves.",
  ]
}

test "so does the preview of a pivot that would be canceled" {
  tab = open_tab("/")
  open_gig(tab, 9)
  click_through(tab, "NW>NN")
  tab.hover("Pivot counterclockwise")
  expect tab.has_text(css(".caption"), "Otis has nowhere to go")
  expect tab.texts(css(".riders li.who-otis .closed:not(.current) .sr-only"))
    == ["seat E (under the bass)", "seat D (under the bass)"]
}

test "at 1366 by 620, the list shows every rider of each of the twelve" {
  set_time_limit(120s)
  tab = open_tab("/")
  tab.resize(1366, 620)
  for number in 1..=gigs.size {
    open_gig(tab, number)
    expect (number, shows_every_rider(tab, 1366, 620)) == (number, true)
  }

  expect tab.count(css(".riders ul > li")) == 10
}
