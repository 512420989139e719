import test_tabs { BoundingBox, BrowserTab, css, role, wait }
import ./booking/link { code_for }
import ./booking/puzzle { Booking }
import ./rules/cast { Who }
import ./rules/level { Level }
import ./rules/moves { Move }

// These lie on both sides of each size at which the layout changes.
pub const window_widths = [
  320, 360, 480, 640, 641, 720, 800, 860, 861, 920, 980, 1056, 1057, 1280, 1920,
]

pub const window_heights = [380, 559, 560, 1000]

// Reads moves in shorthand. N, E, S and W are slides, `>` and `<` are pivots, and a digit is a
// door.
pub fn moves_of(level: Level, route: Str) -> List<Move> {
  route.bytes.map(step => match step {
    'N' => Move.carry(:slide(:north))
    'E' => :carry(:slide(:east))
    'S' => :carry(:slide(:south))
    'W' => :carry(:slide(:west))
    '>' => :carry(:pivot(:clockwise))
    '<' => :carry(:pivot(:counterclockwise))
    else => :swing(level.street.cab.doors[step - '1'])
  })
}

pub table button_for(step: Char) -> Str {
  'N'  => "Slide up"
  'E'  => "Slide right"
  'S'  => "Slide down"
  'W'  => "Slide left"
  '>'  => "Pivot clockwise"
  else => "Pivot counterclockwise"
}

// Makes the same moves by the page's buttons.
pub fn click_through(tab: BrowserTab, route: Str) {
  for step in route.chars {
    if step.is_digit() {
      tab.click(css(".doors button:nth-of-type({step})"))
    } else {
      tab.click(button_for(step))
    }
  }
}

pub fn open_gig(tab: BrowserTab, number: Int) {
  tab.click("Set list")
  tab.click(css(".set-list ol > li:nth-of-type({number}) button"))
}

pub fn link_to(booking: Booking) -> Text { "/#gig={code_for(booking)}" }

// In a test, a worker takes 10 ms to find a par.
pub fn await_pars() { wait(100ms) }

pub fn follow(tab: BrowserTab, address: Str) {
  tab.visit(address)
  await_pars()
}

pub fn reload(tab: BrowserTab) {
  tab.reload()
  await_pars()
}

pub fn open_set_list(tab: BrowserTab) {
  if tab.count(css(".set-list")) == 0 { tab.click("Set list") }
  await_pars()
}

// What the set list says of each booked gig, as in "Side Door, Best 5 · Par 5, 2 moves in".
pub fn your_gigs(tab: BrowserTab) -> List<Text> {
  open_set_list(tab)
  var found = List<Text>()
  for number in 1..=tab.count(css(".your-gigs li")) {
    found.push(
      tab.texts(css(".your-gigs li:nth-of-type({number}) .ticket > :not(.stars)")).join(", ")
    )
  }

  tab.click("Close")
  found
}

// Presses "Play", which is the ticket itself, or one of the buttons under a booked gig.
pub fn choose(tab: BrowserTab, number: Int, button: Str) {
  open_set_list(tab)
  row = ".your-gigs li:nth-of-type({number})"
  tab.click(if button == "Play" { css("{row} .ticket") } else { css("{row} button", text: button) })
}

// Opens the editor on a copy of one of the twelve.
pub fn book_from(tab: BrowserTab, number: Int) {
  open_gig(tab, number)
  open_set_list(tab)
  tab.click("Book a gig")
}

pub fn save(tab: BrowserTab) {
  await_pars()
  tab.click("Save")
}

// What the editor says of the par, once it's had time to work it out.
pub fn par_shown(tab: BrowserTab) -> Text {
  await_pars()
  tab.texts(css(".par"))[0]
}

// Replaces a rider's choices in the editor, by pointer.
pub fn set_choices(tab: BrowserTab, who: Who, choices: [Str]) {
  chips = ".entry.who-{who.name} .chip"
  for _ in 0..tab.count(css(chips)) { tab.click(css("{chips}:nth-child(1 of .chip) .chip-remove")) }
  for choice in choices {
    tab.click("{who.label}'s choices")
    tab.click(role(:option, choice))
    tab.press("escape")
  }
}

// Each row of the editor's list, as in "Cleo: Seat C: D A".
pub fn lineup(tab: BrowserTab) -> List<Text> {
  tab.texts(css(".entry b")).map(name => {
    who = Who.all.first_where(who => who.label == name) else panic("nobody is called {name}")
    index = tab.value("{name}'s start").to_int() else panic("no start is chosen")
    start = tab.texts(css(".entry.who-{who.name} select option"))[index]
    chips = tab.texts(css(".entry.who-{who.name} .chip")).map(chip => chip.replace(" ×", ""))
    "{name}: {start}: {chips.join(" ")}"
  })
}

// Just the rows' starts, as in "C A E".
pub fn starts(tab: BrowserTab) -> Text {
  lineup(tab).map(row => row.split(':').list()[1].trim().replace("Seat ", "")).join(" ")
}

pub fn remarks(tab: BrowserTab) -> List<Text> { tab.texts(css(".remarks span")) }

// Deletes a booked gig, and closes the set list.
pub fn delete(tab: BrowserTab, number: Int) {
  choose(tab, number, "Delete")
  tab.click(css("dialog.confirm button", text: "Delete"))
  tab.click("Close")
}

// What the toasts say, without their buttons.
pub fn notices(tab: BrowserTab) -> List<Text> {
  tab.texts(css(".toast")).map(words => words.replace(" ×", ""))
}

// The gig's title and its meter, as in "Side Door: 2 of 5".
pub fn billing(tab: BrowserTab) -> Text {
  "{tab.texts(css(".billing h2"))[0]}: {tab.texts(css(".meter dd")).join(" of ")}"
}

// The gig's number and the meter's count of moves, as in "Gig 1 of 12: 3".
pub fn standing(tab: BrowserTab) -> Text {
  "{tab.texts(css(".billing hgroup p"))[0]}: {tab.texts(css(".meter dd"))[0]}"
}

// What the open set list says of each gig that's under way, as in "9: 6 moves in".
pub fn gigs_under_way(tab: BrowserTab) -> List<Text> {
  var found = List<Text>()
  for number in 1..=tab.count(css(".ticket")) {
    for words in tab.texts(css(".set-list ol > li:nth-of-type({number}) .under-way")) {
      found.push("{number}: {words}")
    }
  }

  found
}

// Where the list says that a rider is.
pub fn place_of(tab: BrowserTab, who: Who) -> Text {
  tab.texts(css(".riders li.who-{who.name} .name small"))[0]
}

// A hundredth of a pixel is allowed for rounding.
pub fn is_inside(inner: BoundingBox, outer: BoundingBox) -> Bool {
  inner.x >= outer.x - 0.01
    and inner.y >= outer.y - 0.01
    and inner.x + inner.width <= outer.x + outer.width + 0.01
    and inner.y + inner.height <= outer.y + outer.height + 0.01
}

// Whether all of the caption is in its box, and all of that box is on the stage.
pub fn shows_whole_caption(tab: BrowserTab) -> Bool {
  box = tab.bounding_box(css(".caption"))
  tab.bounding_boxes(css(".caption > *")).all(part => is_inside(part, box))
    and is_inside(box, tab.bounding_box(css(".stage")))
}

// Whether every row of the list, with all that's in it, is in view without scrolling.
pub fn shows_every_rider(tab: BrowserTab, width: Int, height: Int) -> Bool {
  window = BoundingBox { x: 0.0, y: 0.0, width: F64(width), height: F64(height) }
  (list, rows) = (tab.bounding_box(css(".riders ul")), tab.bounding_boxes(css(".riders ul > li")))
  parts = tab.bounding_boxes(css(".riders .portrait, .riders .chip, .riders .name b"))
  is_inside(list, window)
    and rows.all(row => is_inside(row, list))
    and parts.all(part => rows.any(row => is_inside(part, row)))
}

// What a sighted player reads in a row of marks, from left to right as they're laid out. A seat is
// its letter, the driver's wheel is `@`, and a lap is the name that it has in writing, or whose
// face it has. A color doesn't count.
pub fn read_marks(tab: BrowserTab, selector: Str) -> List<Text> {
  boxes = tab.bounding_boxes(css(selector))
  var marks = List<(F64, Text)>()
  for index, box in boxes {
    expect boxes[..index].all(other => not other.overlaps(box))
    marks.push((box.x, read_mark(tab, "{selector}:nth-child({index + 1} of {selector})")))
  }

  marks.sort_with((a, b) => a.0 < b.0)
  marks.map(mark => mark.1)
}

fn read_mark(tab: BrowserTab, mark: Str) -> Text {
  if tab.texts(css("{mark} text")) is [words] { return words }
  face = "{mark} .figure"
  if tab.count(css(face)) == 1 { return who_is(tab, face).label }
  expect tab.count(css("{mark} circle.line")) == 1
  "@"
}

// Whose colors an element has.
pub fn who_is(tab: BrowserTab, selector: Str) -> Who {
  classes = tab.attribute(css(selector), "class") else ""
  names = classes.words().list().filter_map(class => class.strip_prefix("who-"))
  Who.from_name(names[0]) else panic("nobody is called {names[0]}")
}

// The marks that a level's list of preferences should come out as. Seats are lettered in reading
// order, which this counts for itself.
pub fn expected_marks(level: Level, rider: Int) -> List<Text> {
  cab = level.street.cab
  level.riders[rider].wishes.map(wish => match wish {
    :lap(owner) => "{owner.label}"
    :spot(cell) if cell == cab.driver => "@"
    :spot(cell) => {
      earlier = cab.seats.count(seat => (seat.cell.y, seat.cell.x) < (cell.y, cell.x))
      "{Char(u8('A' + earlier))}"
    }
  })
}
