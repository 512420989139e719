// The shape of the bass, and the ground that it passes over as it moves.
import ./grid { Cell, Edge, Side }

// The bass is three squares in a line. Its body is the base and the middle, and the third is its
// neck, which lies toward `heading`.
pub data Bass { middle: Cell, heading: Side }

pub type Turn = clockwise | counterclockwise

// A slide goes one square, and a pivot is a quarter turn about the middle.
pub type Motion = slide(Side) | pivot(Turn)

pub const motions: List<Motion> = [
  :slide(:north),
  :slide(:east),
  :slide(:south),
  :slide(:west),
  :pivot(:clockwise),
  :pivot(:counterclockwise),
]

pub fn Bass.base(self) -> Cell { @middle.toward(@heading.opposite) }

pub fn Bass.neck(self) -> Cell { @middle.toward(@heading) }

pub fn Bass.cells(self) -> List<Cell> { [@base(), @middle, @neck()] }

// The edge that the body lies across.
pub fn Bass.waist(self) -> Edge { @middle.edge(@heading.opposite) }

// The edge where the neck joins the body.
pub fn Bass.collar(self) -> Edge { @middle.edge(@heading) }

pub fn Bass.after(self, motion: Motion) -> Bass {
  match motion {
    :slide(side) => Bass { ..self, middle: @middle.toward(side) }
    :pivot(:clockwise) => Bass { ..self, heading: @heading.clockwise }
    :pivot(:counterclockwise) => Bass { ..self, heading: @heading.clockwise.opposite }
  }
}

// What a motion passes over. `cells` are the squares that the bass enters or ends on, and `edges`
// are the lines that it crosses or lies across on the way. In a lengthwise slide, one edge meets
// only the neck, end on. That one is `threaded`, and it alone could be an open window.
pub data Sweep { cells: List<Cell>, edges: List<Edge>, threaded: Edge? = none }

pub fn Bass.sweep(self, motion: Motion) -> Sweep {
  // A sweep takes in the place where the bass ends up.
  spec end = @after(motion)
  claim every cell in end.cells() { result.cells.has(cell) }
  claim result.edges.has(end.waist())
  claim result.edges.has(end.collar()) or result.threaded == end.collar()

  moved = @after(motion)
  match motion {
    :slide(side) if side == @heading => {
      Sweep { cells: moved.cells(), edges: [@waist(), @collar()], threaded: moved.collar() }
    }
    :slide(side) if side == @heading.opposite => {
      Sweep { cells: moved.cells(), edges: [moved.waist(), moved.collar()], threaded: @collar() }
    }
    :slide(side) => {
      edges = around(@middle, @heading, side) + around(@middle, @heading.opposite, side)
      Sweep { cells: moved.cells(), edges }
    }
    :pivot(_) => {
      (from, to) = (@heading, moved.heading)
      Sweep {
        cells: moved.cells() + [@neck().toward(to), @base().toward(to.opposite)],
        edges: around(@middle, from, to) + around(@middle, from.opposite, to.opposite),
      }
    }
  }
}

// The four edges that meet at the corner between two sides of a square.
fn around(cell: Cell, one: Side, other: Side) -> List<Edge> {
  [cell.edge(one), cell.edge(other), cell.toward(one).edge(other), cell.toward(other).edge(one)]
}
