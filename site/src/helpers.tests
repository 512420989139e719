import test_tabs { BrowserTab, css }
import ./rules/level { Level }
import ./rules/moves { Move }

// Reads moves in shorthand. N, E, S and W are slides, `>` and `<` are pivots, and a digit is a
// door.
pub fn moves_of(level: Level, route: Str) -> List<Move> {
  route.bytes.map(step => match step {
    'N' => Move.carry(:slide(:north))
    'E' => :carry(:slide(:east))
    'S' => :carry(:slide(:south))
    'W' => :carry(:slide(:west))
    '>' => :carry(:pivot(:clockwise))
    '<' => :carry(:pivot(:counterclockwise))
    else => :swing(level.street.cab.doors[step - '1'])
  })
}

table button_for(step: Char) -> Str {
  'N'  => "Slide up"
  'E'  => "Slide right"
  'S'  => "Slide down"
  'W'  => "Slide left"
  '>'  => "Pivot clockwise"
  else => "Pivot counterclockwise"
}

// Makes the same moves by the page's buttons.
pub fn click_through(tab: BrowserTab, route: Str) {
  for step in route.chars {
    if step.is_digit() {
      tab.click(css(".doors button:nth-of-type({step})"))
    } else {
      tab.click(button_for(step))
    }
  }
}

pub fn open_gig(tab: BrowserTab, number: Int) {
  tab.click("Set list")
  tab.click(css(".set-list li:nth-of-type({number}) button"))
}
