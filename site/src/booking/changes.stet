// The changes to a draft that touch more than one thing in it.
import ../rules/bass { Bass }
import ../rules/cab { Cab }
import ../rules/cast { Place, Rider, Who }
import ../rules/grid { Area, Cell }
import ./puzzle { Model, Puzzle, Window }

// The first place where a rider could start that nobody has.
pub fn free_start(puzzle: Puzzle, who: Who) -> Place? {
  puzzle.model.starts(who).first_where(place => puzzle.riders.all(rider => rider.start != place))
}

// Takes a rider off, and their lap off each bag's choices.
pub fn without(puzzle: Puzzle, who: Who) -> Puzzle {
  claim result == Puzzle { ..puzzle, riders: result.riders }
  claim every rider in result.riders { rider.who != who and not rider.wishes.has(:lap(who)) }

  riders = puzzle.riders
    .filter(rider => rider.who != who)
    .map(rider => Rider { ..rider, wishes: rider.wishes.filter(wish => wish != :lap(who)) })

  Puzzle { ..puzzle, riders }
}

// Moves a draft to another cab, and keeps all that still fits.
pub fn in_cab(puzzle: Puzzle, model: Model) -> Puzzle {
  if model == puzzle.model { return puzzle }
  (from, to) = (puzzle.model.cab(), model.cab())
  var moved = Puzzle { ..puzzle, model, window: window_in(model, puzzle), riders: [] }

  // The curb is farther down beside a wider cab.
  down = to.cabin.to.y - from.cabin.to.y
  moved.bass.middle.y += down
  moved.furniture.cell.y += down
  moved.bass = bass_within(model.sidewalk(), moved.bass)
  moved.furniture.cell = nearest_in(model.sidewalk(), moved.furniture.cell)

  var taken = puzzle.riders.filter_map(rider => same_place(rider.start, from, to))
  var left_out = List<Who>()
  for rider in puzzle.riders {
    spare = model.starts(rider.who).first_where(place => not taken.has(place))
    start = same_place(rider.start, from, to) else spare else {
      left_out.push(rider.who)
      continue
    }

    taken.push(start)
    wishes = rider.wishes.filter_map(wish => same_place(wish, from, to))
    moved.riders.push(Rider { who: rider.who, start, wishes })
  }

  for who in left_out { moved = without(moved, who) }
  moved
}

// Seats go by their letters. Only one cab has bare floor, so that's never in another.
fn same_place(place: Place, from: Cab, to: Cab) -> Place? {
  :spot(cell) = place else return place
  if cell == from.driver { return :spot(to.driver) }
  letter = (try from.seat_at(cell)).letter
  :spot((try to.seats.first_where(seat => seat.letter == letter)).cell)
}

// The same window, or the same door's. Failing that, it's another on the far side or the curb's.
fn window_in(model: Model, puzzle: Puzzle) -> Window {
  windows = model.windows()
  if windows.has(puzzle.window) { return puzzle.window }
  if puzzle.window.side is :north { return windows[0] }
  name = puzzle.model.door_with(puzzle.window)?.name
  windows.first_where(window => name is not none and model.door_with(window)?.name == name)
    else windows[windows.size - 1]
}

pub fn nearest_in(area: Area, cell: Cell) -> Cell {
  Cell { x: cell.x.clamp(area.from.x, area.to.x), y: cell.y.clamp(area.from.y, area.to.y) }
}

// The nearest place where the bass, turned as it is, lies wholly in the area.
pub fn bass_within(area: Area, bass: Bass) -> Bass {
  (dx, dy) = (bass.heading.dx.abs(), bass.heading.dy.abs())
  room = Area {
    from: Cell { x: area.from.x + dx, y: area.from.y + dy },
    to: Cell { x: area.to.x - dx, y: area.to.y - dy },
  }

  Bass { ..bass, middle: nearest_in(room, bass.middle) }
}
