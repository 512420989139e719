// Reading a rider's choices as they're drawn, on a tag or in the list.
import test_tabs { BrowserTab, css }
import ../rules/cast { Who }
import ../rules/level { Level }

// What a sighted player reads in a row of marks, from left to right as they're laid out. A seat is
// its letter, the driver's wheel is `@`, and a lap is the name that it has in writing, or whose
// face it has. A color doesn't count.
pub fn read_marks(tab: BrowserTab, selector: Str) -> List<Text> {
  boxes = tab.bounding_boxes(css(selector))
  var marks = List<(F64, Text)>()
  for index, box in boxes {
    expect boxes[..index].all(other => not other.overlaps(box))
    marks.push((box.x, read_mark(tab, "{selector}:nth-child({index + 1} of {selector})")))
  }

  marks.sort_with((a, b) => a.0 < b.0)
  marks.map(mark => mark.1)
}

fn read_mark(tab: BrowserTab, mark: Str) -> Text {
  if tab.texts(css("{mark} text")) is [words] { return words }
  face = "{mark} .figure"
  if tab.count(css(face)) == 1 { return who_is(tab, face).label }
  expect tab.count(css("{mark} circle.line")) == 1
  "@"
}

// Whose colors an element has.
pub fn who_is(tab: BrowserTab, selector: Str) -> Who {
  classes = tab.attribute(css(selector), "class") else ""
  names = classes.words().list().filter_map(class => class.strip_prefix("who-"))
  Who.from_name(names[0]) else panic("nobody is called {names[0]}")
}

// The marks that a level's list of preferences should come out as. Seats are lettered in reading
// order, which this counts for itself.
pub fn expected_marks(level: Level, rider: Int) -> List<Text> {
  cab = level.street.cab
  level.riders[rider].wishes.map(wish => match wish {
    :lap(owner) => "{owner.label}"
    :spot(cell) if cell == cab.driver => "@"
    :spot(cell) => {
      earlier = cab.seats.count(seat => (seat.cell.y, seat.cell.x) < (cell.y, cell.x))
      "{Char(u8('A' + earlier))}"
    }
  })
}
