// The shape of the bass, and the ground that it passes over as it moves.
import ./grid { Cell, Edge, Side }

// The bass is three squares in a line. Its body is the base and the middle, and the third is its
// neck, which lies toward `heading`.
pub data Bass { middle: Cell, heading: Side }

pub type Turn = clockwise | counterclockwise

// A slide goes one square, and a pivot is a quarter turn about the middle.
pub type Motion = slide(Side) | pivot(Turn)

pub const motions: List<Motion> = [
  :slide(:north),
  :slide(:east),
  :slide(:south),
  :slide(:west),
  :pivot(:clockwise),
  :pivot(:counterclockwise),
]

pub fn Bass.base(self) -> Cell { @middle.toward(@heading.opposite) }

pub fn Bass.neck(self) -> Cell { @middle.toward(@heading) }

pub fn Bass.cells(self) -> List<Cell> {
  claim every cell: Cell { result.has(cell) == lies_on(self, cell.x, cell.y) }

  [@base(), @middle, @neck()]
}

// The edge that the body lies across.
pub fn Bass.waist(self) -> Edge { @middle.edge(@heading.opposite) }

// The edge where the neck joins the body.
pub fn Bass.collar(self) -> Edge { @middle.edge(@heading) }

pub fn Bass.after(self, motion: Motion) -> Bass {
  claim is_carried(self, motion, result)

  match motion {
    :slide(side) => Bass { ..self, middle: @middle.toward(side) }
    :pivot(:clockwise) => Bass { ..self, heading: @heading.clockwise }
    :pivot(:counterclockwise) => Bass { ..self, heading: @heading.clockwise.opposite }
  }
}

// What a motion passes over. `cells` are the squares that the bass enters or ends on, and `edges`
// are the lines that it crosses or lies across on the way. In a lengthwise slide, one edge meets
// only the neck, end on. That one is `threaded`, and it alone could be an open window.
pub data Sweep { cells: List<Cell>, edges: List<Edge>, threaded: Edge? = none }

pub fn Bass.sweep(self, motion: Motion) -> Sweep {
  // A sweep takes in the place where the bass ends up.
  spec end = @after(motion)
  claim every cell in end.cells() { result.cells.has(cell) }
  claim result.edges.has(end.waist())
  claim result.edges.has(end.collar()) or result.threaded == end.collar()

  // It has no other squares but a pivot's corners, and it crosses a line just when the bass passes
  // over the squares on both sides of it.
  claim every cell: Cell { result.cells.has(cell) == sweeps(self, end, cell.x, cell.y) }
  claim every cell: Cell {
    every side: Side {
      if cell.edge(side) returns edge {
        (result.edges.has(edge) or result.threaded == edge) == crosses(self, end, cell, side)
      }
    }
  }

  // Every lengthwise slide threads a line, and no other motion does. The body doesn't cross it.
  claim (result.threaded is not none)
    == (motion == :slide(@heading) or motion == :slide(@heading.opposite))
  claim if result.threaded is some(edge) {
    not result.edges.has(edge)
      and if motion == :slide(@heading) {
        edge == end.collar()
      } else {
        motion == :slide(@heading.opposite) and edge == @collar()
      }
  }

  moved = @after(motion)
  match motion {
    :slide(side) if side == @heading => {
      Sweep { cells: moved.cells(), edges: [@waist(), @collar()], threaded: moved.collar() }
    }
    :slide(side) if side == @heading.opposite => {
      Sweep { cells: moved.cells(), edges: [moved.waist(), moved.collar()], threaded: @collar() }
    }
    :slide(side) => {
      edges = around(@middle, @heading, side) + around(@middle, @heading.opposite, side)
      Sweep { cells: moved.cells(), edges }
    }
    :pivot(_) => {
      (from, to) = (@heading, moved.heading)
      Sweep {
        cells: moved.cells() + [@neck().toward(to), @base().toward(to.opposite)],
        edges: around(@middle, from, to) + around(@middle, from.opposite, to.opposite),
      }
    }
  }
}

// The four edges that meet at the corner between two sides of a square.
fn around(cell: Cell, one: Side, other: Side) -> List<Edge> {
  [cell.edge(one), cell.edge(other), cell.toward(one).edge(other), cell.toward(other).edge(one)]
}

// The rest of this file says the same in plain coordinates.

// A slide goes one square the way that it's sent, and a pivot turns a quarter on the spot.
pub spec fn is_carried(from: Bass, motion: Motion, to: Bass) -> Bool {
  step = (to.middle.x - from.middle.x, to.middle.y - from.middle.y)
  (dx, dy) = (from.heading.dx, from.heading.dy)
  match motion {
    :slide(:north) => step == (0, -1) and to.heading == from.heading
    :slide(:east) => step == (1, 0) and to.heading == from.heading
    :slide(:south) => step == (0, 1) and to.heading == from.heading
    :slide(:west) => step == (-1, 0) and to.heading == from.heading
    :pivot(:clockwise) => step == (0, 0) and (to.heading.dx, to.heading.dy) == (-dy, dx)
    :pivot(:counterclockwise) => step == (0, 0) and (to.heading.dx, to.heading.dy) == (dy, -dx)
  }
}

// Whether a square is the middle one, or that far from it in either direction.
spec fn is_in_line(middle: Cell, dx: Int, dy: Int, x: Int, y: Int) -> Bool {
  offset = (x - middle.x, y - middle.y)
  offset == (0, 0) or offset == (dx, dy) or offset == (-dx, -dy)
}

pub spec fn lies_on(bass: Bass, x: Int, y: Int) -> Bool {
  is_in_line(bass.middle, bass.heading.dx, bass.heading.dy, x, y)
}

// The bass ends on this square, or turns through it on the diagonal between its two headings.
pub spec fn sweeps(from: Bass, to: Bass, x: Int, y: Int) -> Bool {
  (dx, dy) = (from.heading.dx + to.heading.dx, from.heading.dy + to.heading.dy)
  lies_on(to, x, y) or (from.heading != to.heading and is_in_line(from.middle, dx, dy, x, y))
}

// The bass passes over both this square and its neighbor on that side.
pub spec fn crosses(from: Bass, to: Bass, cell: Cell, side: Side) -> Bool {
  (x, y) = (cell.x + side.dx, cell.y + side.dy)
  (lies_on(from, cell.x, cell.y) or sweeps(from, to, cell.x, cell.y))
    and (lies_on(from, x, y) or sweeps(from, to, x, y))
}
