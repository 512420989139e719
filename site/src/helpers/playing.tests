// Playing a gig by the page's buttons, and reading how it stands.
import test_tabs { BrowserTab, css }
import ../rules/cast { Who }
import ../rules/level { Level }
import ../rules/moves { Move }

// Reads moves in shorthand. N, E, S and W are slides, `>` and `<` are pivots, and a digit is a
// door.
pub fn moves_of(level: Level, route: Str) -> List<Move> {
  route.bytes.map(step => match step {
    'N' => Move.carry(:slide(:north))
    'E' => :carry(:slide(:east))
    'S' => :carry(:slide(:south))
    'W' => :carry(:slide(:west))
    '>' => :carry(:pivot(:clockwise))
    '<' => :carry(:pivot(:counterclockwise))
    else => :swing(level.street.cab.doors[step - '1'])
  })
}

pub table button_for(step: Char) -> Str {
  'N'  => "Slide up"
  'E'  => "Slide right"
  'S'  => "Slide down"
  'W'  => "Slide left"
  '>'  => "Pivot clockwise"
  else => "Pivot counterclockwise"
}

// Makes the same moves by the page's buttons.
pub fn click_through(tab: BrowserTab, route: Str) {
  for step in route.chars {
    if step.is_digit() {
      tab.click(css(".doors button:nth-of-type({step})"))
    } else {
      tab.click(button_for(step))
    }
  }
}

pub fn open_gig(tab: BrowserTab, number: Int) {
  tab.click("Set list")
  tab.click(css(".set-list ol > li:nth-of-type({number}) button"))
}

pub data Meter { moves: Int, par: Int }

pub fn meter(tab: BrowserTab) -> Meter {
  figures = tab.texts(css(".meter dd")).map(it => it.to_int() else panic("the meter says {it}"))
  [moves, par] = figures else panic("the meter has {figures.size} figures")
  Meter { moves, par }
}

// The gig's title and its meter, as in "Side Door: 2 of 5".
pub fn billing(tab: BrowserTab) -> Text {
  Meter { moves, par } = meter(tab)
  "{tab.texts(css(".billing h2"))[0]}: {moves} of {par}"
}

// The gig's number and the meter's count of moves, as in "Gig 1 of 12: 3".
pub fn standing(tab: BrowserTab) -> Text {
  "{tab.texts(css(".billing hgroup p"))[0]}: {meter(tab).moves}"
}

// What the open set list says of each gig that's under way, as in "9: 6 moves in".
pub fn gigs_under_way(tab: BrowserTab) -> List<Text> {
  var found = List<Text>()
  for number in 1..=tab.count(css(".ticket")) {
    for words in tab.texts(css(".set-list ol > li:nth-of-type({number}) .under-way")) {
      found.push("{number}: {words}")
    }
  }

  found
}

// Where the list says that a rider is.
pub fn place_of(tab: BrowserTab, who: Who) -> Text {
  tab.texts(css(".riders li.who-{who.name} .name small"))[0]
}
