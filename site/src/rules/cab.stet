// A cab's floor plan: its seats, its doors and the driver's place.
import ./grid { Area, Cell, Edge, Side }

// `back` is the side that the seatback stands on.
pub data Seat { key letter: Char, cell: Cell, back: Side, folds: Bool }

// A hinged door is one square wide, and sticks out from its hinge while it's open. A sliding door
// also covers the next square to the east, and is never in the way.
pub type Hanging = hinged(Side) | sliding

// `cell` is the square just inside the door, and `side` is the way out.
pub data Door { key name: Text, cell: Cell, side: Side, hanging: Hanging }

pub fn Door.fills(self, edge: Edge) -> Bool {
  edge == @cell.edge(@side) or (@hanging is :sliding and edge == @cell.toward(:east).edge(@side))
}

// The square that a hinged door swings through.
pub fn Door.swing(self) -> Cell? {
  if @hanging is :hinged(_) { @cell.toward(@side) } else { none }
}

// Where a hinged door stands while it's open.
pub fn Door.leaf(self) -> Edge? {
  if @hanging is :hinged(hinge) { @cell.toward(@side).edge(hinge) } else { none }
}

pub data Cab { cabin: Area, driver: Cell, seats: List<Seat>, doors: List<Door>, has_trunk: Bool }

// A plan has a line for each row of the cabin, with the cab facing right. `>` is a seat that faces
// forward and `<` one that faces back, and `f` and `b` are the same with backs that fold. `D` is
// the driver, and `.` is bare floor. The seats get their letters in reading order.
pub fn Cab.new(plan: [Str], take doors: List<Door>, has_trunk: Bool = true) -> Cab {
  var seats = List<Seat>(), driver: Cell? = none
  for y, row in plan {
    for x, mark in row.bytes {
      cell = Cell { x, y }
      if mark == 'D' { driver = cell }
      if mark is '>' | '<' | 'f' | 'b' {
        back: Side = if mark is '>' | 'f' { :west } else { :east }
        letter = Char(u8('A' + seats.size))
        seats.push(Seat { letter, cell, back, folds: mark is 'f' | 'b' })
      }
    }
  }

  cabin = Area { from: Cell { x: 0, y: 0 }, to: Cell { x: plan[0].size - 1, y: plan.size - 1 } }
  Cab { cabin, driver: driver else panic("a cab needs a driver"), seats, doors, has_trunk }
}

// The whole car, from the trunk to the hood.
pub fn Cab.outline(self) -> Area {
  from = if @has_trunk { @cabin.from.toward(:west) } else { @cabin.from }
  Area { from, to: @cabin.to.toward(:east) }
}

// Whether an edge has the cabin on one side and not on the other.
pub fn Cab.is_wall(self, edge: Edge) -> Bool { @cabin.has(edge.first) != @cabin.has(edge.second) }

pub fn Cab.seat_at(self, cell: Cell) -> Seat? { @seats.first_where(seat => seat.cell == cell) }

// The squares of the seats that fold when the bass crosses these edges.
pub fn Cab.folded_by(self, edges: [Edge]) -> List<Cell> {
  claim every cell: Cell {
    result.has(cell) == any seat in @seats {
      seat.cell == cell and seat.folds and edges.has(cell.edge(seat.back))
    }
  }

  @seats.filter(seat => seat.folds and edges.has(seat.cell.edge(seat.back))).map(seat => seat.cell)
}

test "a plan gives each seat its letter and its back" {
  cab = Cab([">.D", "fb<"], [])
  expect cab.driver == Cell { x: 2, y: 0 }
  expect cab.outline() == Area { from: Cell { x: -1, y: 0 }, to: Cell { x: 3, y: 1 } }
  expect cab.seats == [
    Seat { letter: 'A', cell: Cell { x: 0, y: 0 }, back: :west, folds: false },
    Seat { letter: 'B', cell: Cell { x: 0, y: 1 }, back: :west, folds: true },
    Seat { letter: 'C', cell: Cell { x: 1, y: 1 }, back: :east, folds: true },
    Seat { letter: 'D', cell: Cell { x: 2, y: 1 }, back: :east, folds: false },
  ]
  expect cab.folded_by([Cell { x: 1, y: 1 }.edge(:east)]) == [Cell { x: 1, y: 1 }]
}
