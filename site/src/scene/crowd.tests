import test_tabs { BoundingBox, BrowserTab, css, open_tab, wait }
import ../gigs { gigs }
import ../helpers/marks { expected_marks, read_marks, who_is }
import ../helpers/playing { click_through, open_gig }
import ../rules/cast { Who }
import ../rules/grid { Cell }

with test_tabs

// The square that the middle of a box is in, going by the cabin's floor as it's drawn.
fn square_of(box: BoundingBox, floor: BoundingBox, columns: Int) -> Cell {
  side = floor.width / F64(columns)
  Cell {
    x: ((box.x + box.width / 2.0 - floor.x) / side).floor().to_int_clamped(-99, 99),
    y: ((box.y + box.height / 2.0 - floor.y) / side).floor().to_int_clamped(-99, 99),
  }
}

fn squares(tab: BrowserTab, gig: Int, selector: Str) -> List<Cell> {
  floor = tab.bounding_box(css(".side-glass ~ .floor"))
  columns = gigs[gig].level.street.cab.cabin.columns()
  tab.bounding_boxes(css(selector)).map(box => square_of(box, floor, columns))
}

// The letters on the seats, row by row, with a dot for a square that has none.
fn lettering(tab: BrowserTab, gig: Int) -> List<Text> {
  cabin = gigs[gig].level.street.cab.cabin
  (letters, cells) = (tab.texts(css(".letter text")), squares(tab, gig, ".letter text"))
  expect cells.all(cell => cabin.has(cell)) and Set.of(cells).size == cells.size
  List.filled_by(cabin.rows(), y => {
    List
      .filled_by(cabin.columns(), x => cells.find(Cell { x, y }).map(i => letters[i]) else ".")
      .join("")
  })
}

fn tag(tab: BrowserTab, who: Who) -> List<Text> {
  read_marks(tab, ".rider.who-{who.name} .tag > :not(rect)")
}

// The squares that are numbered 1, 2 and so on, while the pointer is on a rider's row.
fn numbered(tab: BrowserTab, gig: Int, who: Who) -> List<Cell> {
  tab.hover(css(".riders li.who-{who.name}"))
  (numbers, cells) = (tab.texts(css(".rank text")), squares(tab, gig, ".rank text"))
  List.filled_by(
    cells.size,
    rank => cells[numbers.find("{rank + 1}") else panic("a missing number")],
  )
}

test "each kind of cab has its letters on its seats, in reading order" {
  tab = open_tab("/")
  plans: List<(Int, Text)> = [
    (0, "AB. CDE"),
    (1, "AB. CDE FGH"),
    (3, "AB. CDE FGH"),
    (5, "AB. CDE FGH"),
    (6, "AB. CDE FGH"),
    (8, "ABC. DEFG"),
    (9, "A.B. C.DE FGHI"),
  ]

  for (gig, plan) in plans {
    open_gig(tab, gig + 1)
    expect lettering(tab, gig).join(" ") == plan
  }
}

test "a tag shows seats by their letters, the driver's by a wheel, and laps by their owners" {
  tab = open_tab("/")
  open_gig(tab, 12)
  expect tag(tab, :cleo) == ["D", "G", "B"]
  expect tag(tab, :junior) == ["@", "H", "G", "D"]
  expect tag(tab, :horn) == ["Otis", "Hazel"]
}

test "in every gig, each rider is drawn in their place, over a tag of their choices in order" {
  set_time_limit(120s)
  tab = open_tab("/")
  for number, gig in gigs {
    open_gig(tab, number + 1)
    tags = tab.bounding_boxes(css(".tag"))
    for index, rider in gig.level.riders {
      expect tags[..index].all(other => not other.overlaps(tags[index]))
      drawn = ".rider.who-{rider.who.name}"
      expect who_is(tab, "{drawn} .figure") == rider.who
      expect squares(tab, number, "{drawn} .figure, {drawn} .tag").map(cell => Place.spot(cell))
        == [rider.start, rider.start]
      expect tag(tab, rider.who) == expected_marks(gig.level, index)
    }
  }
}

test "a nudged rider goes to the seat with the first letter on their tag, and takes the tag along" {
  tab = open_tab("/")
  open_gig(tab, 2)
  click_through(tab, "W>")
  chain: List<Who> = [:cleo, :otis, :hazel]
  expect chain.map(who => tag(tab, who).join("")) == ["GCD", "HD", "EG"]
  click_through(tab, "N")
  wait(2s)
  plan = lettering(tab, 1)
  for who in chain {
    for cell in squares(tab, 1, ".rider.who-{who.name} :is(.figure, .tag)") {
      expect plan[cell.y][cell.x..cell.x + 1] == tag(tab, who)[0]
    }
  }
}

test "pointing at a rider numbers the wheel, and each lap where its owner is now" {
  tab = open_tab("/")
  open_gig(tab, 12)
  expect numbered(tab, 11, :junior).map(cell => (cell.x, cell.y))
    == [(3, 0), (2, 2), (1, 2), (2, 1)]
  expect numbered(tab, 11, :horn).map(cell => (cell.x, cell.y)) == [(1, 2), (2, 0)]

  // Cleo moves from B to A, and Otis from D to B.
  open_gig(tab, 3)
  expect numbered(tab, 2, :snare).map(cell => (cell.x, cell.y)) == [(1, 0), (1, 1)]
  click_through(tab, "NE>N")
  expect numbered(tab, 2, :snare).map(cell => (cell.x, cell.y)) == [(0, 0), (1, 0)]
}

test "the cat's tag says that it wants Nana's lap, where Otis is in blue too" {
  tab = open_tab("/")
  open_gig(tab, 11)
  expect tab.texts(css(".rider.who-cat .tag text")) == ["Nana"]
}

const style_sheet: Str = embed "../../style.css"

test "no two riders share a color" {
  coats = Who.all.map(who => {
    (_, rule) = style_sheet.cut_text(".who-{who.name} \{ --coat: ")
    (rule else panic("{who.label} has no color"))[..7]
  })

  expect Set.of(coats).size == Who.all.size
}
