import math { tau }

const origin = Cell { x: 0, y: 0 }

test "a pivot swings both ends through the corners" {
  bass = Bass { middle: origin, heading: :north }
  expect bass.after(:pivot(:clockwise)).neck() == Cell { x: 1, y: 0 }
  expect bass.after(:pivot(:counterclockwise)).neck() == Cell { x: -1, y: 0 }

  cells = bass.sweep(:pivot(:clockwise)).cells
  expect cells.has(Cell { x: 1, y: -1 }) and cells.has(Cell { x: -1, y: 1 })
  expect not cells.has(Cell { x: -1, y: -1 }) and not cells.has(Cell { x: 1, y: 1 })
}

// The square under a point of the bass, partway through a motion. This works with angles, as the
// drawing does, and shares nothing with `sweep`.
fn square_under(heading: Side, motion: Motion, along: F64, progress: F64) -> Cell {
  var angle = F64(Int(heading) - 1) * tau / 4.0, x = 0.0, y = 0.0
  match motion {
    :slide(side) => (x, y) = (F64(side.dx) * progress, F64(side.dy) * progress)
    :pivot(:clockwise) => angle += progress * tau / 4.0
    :pivot(:counterclockwise) => angle -= progress * tau / 4.0
  }

  Cell {
    x: (x + along * angle.cos()).round().to_int_clamped(-9, 9),
    y: (y + along * angle.sin()).round().to_int_clamped(-9, 9),
  }
}

fn edge_between(from: Cell, to: Cell) -> Edge? {
  Side.all.first_where(side => from.toward(side) == to).map(side => from.edge(side))
}

test "a sweep is just what a moving stick passes over" (heading: Side, motion: Motion) {
  bass = Bass { middle: origin, heading }
  var cells = Set.of(bass.cells()), edges = Set<Edge>()
  for point in -28..=28 {
    for step in 0..=40 {
      (along, progress) = (F64(point) * 0.049, F64(step) / 40.0)
      here = square_under(heading, motion, along, progress)
      earlier = square_under(heading, motion, along, max(0.0, progress - 0.025))
      inward = square_under(heading, motion, along * 0.9, progress)
      cells.add(here)
      for other in [earlier, inward] {
        if edge_between(other, here) is some(edge) { edges.add(edge) }
      }
    }
  }

  sweep = bass.sweep(motion)
  var swept_edges = Set.of(sweep.edges)
  if sweep.threaded is some(edge) { swept_edges.add(edge) }
  expect Set.of(sweep.cells + bass.cells()) == cells
  expect swept_edges == edges
}
