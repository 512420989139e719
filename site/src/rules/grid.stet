// The street is a grid of squares, seen from above. x grows to the east, which is the way that the
// cab faces, and y grows to the south, toward the sidewalk.

pub data Cell { x: Int, y: Int }

pub table Side | dx: Int | dy: Int | clockwise: Side | opposite: Side {
  north        | 0       | -1      | :east           | :south
  east         | 1       | 0       | :south          | :west
  south        | 0       | 1       | :west           | :north
  west         | -1      | 0       | :north          | :east
}

pub fn Cell.toward(self, side: Side) -> Cell { Cell { x: @x + side.dx, y: @y + side.dy } }

// The line between two neighboring squares, where a wall, a door or a seatback can stand. `first`
// is the square to the north or west, so that each line has only one spelling.
pub type Edge { pub readonly first: Cell, pub readonly second: Cell }

pub fn Cell.edge(self, side: Side) -> Edge {
  match side {
    :north | :west => Edge { first: @toward(side), second: self }
    :south | :east => Edge { first: self, second: @toward(side) }
  }
}

// A rectangle of squares, which includes both of its corners.
pub data Area { from: Cell, to: Cell }

pub fn Area.has(self, cell: Cell) -> Bool {
  @from.x <= cell.x <= @to.x and @from.y <= cell.y <= @to.y
}

pub fn Area.columns(self) -> Int { @to.x - @from.x + 1 }

pub fn Area.rows(self) -> Int { @to.y - @from.y + 1 }

// Its squares, in reading order.
pub fn Area.cells(self) -> List<Cell> {
  claim every cell: Cell { result.has(cell) == @has(cell) }

  var cells = List<Cell>()
  for y in @from.y..=@to.y {
    for x in @from.x..=@to.x {
      invariant every cell: Cell {
        cells.has(cell) == (@has(cell) and (cell.y < y or (cell.y == y and cell.x < x)))
      }

      cells.push(Cell { x, y })
    }
  }

  cells
}

test "an edge is the same from both of its sides" (side: Side) {
  cell = Cell { x: 2, y: -1 }
  expect cell.edge(side) == cell.toward(side).edge(side.opposite)
  expect cell.edge(side) != cell.edge(side.opposite)
}
