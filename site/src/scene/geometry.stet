// How the grid maps to the drawing, in which each square is 100 units wide.
import ../rules/cast { Place, Rider }
import ../rules/game { Game }
import ../rules/grid { Area, Cell, Edge, Side }

pub const square = 100.0

pub data Point { x: F64, y: F64 }

pub fn Point.minus(self, other: Point) -> Point { Point { x: @x - other.x, y: @y - other.y } }

pub fn Point.length(self) -> F64 { @x.hypot(@y) }

pub data Frame { x: F64, y: F64, width: F64, height: F64 }

pub fn center(cell: Cell) -> Point { Point { x: F64(cell.x) * square, y: F64(cell.y) * square } }

// The square of an area that a point is on.
pub fn cell_at(point: Point, area: Area) -> Cell? {
  cell = Cell { x: try in_squares(point.x).to_int(), y: try in_squares(point.y).to_int() }
  if area.has(cell) { cell } else { none }
}

// The same, but a point outside the area gets the closest square that's in it.
pub fn cell_nearest(point: Point, area: Area) -> Cell {
  Cell {
    x: in_squares(point.x).to_int_clamped(area.from.x, area.to.x),
    y: in_squares(point.y).to_int_clamped(area.from.y, area.to.y),
  }
}

fn in_squares(length: F64) -> F64 { (length / square).round() }

pub fn midpoint(edge: Edge) -> Point {
  (a, b) = (center(edge.first), center(edge.second))
  Point { x: (a.x + b.x) / 2.0, y: (a.y + b.y) / 2.0 }
}

pub fn frame(area: Area) -> Frame {
  corner = center(area.from)
  Frame {
    x: corner.x - square / 2.0,
    y: corner.y - square / 2.0,
    width: F64(area.columns()) * square,
    height: F64(area.rows()) * square,
  }
}

pub fn Frame.right(self) -> F64 { @x + @width }

pub fn Frame.bottom(self) -> F64 { @y + @height }

// Degrees clockwise from north.
pub fn bearing(side: Side) -> F64 { F64(Int(side)) * 90.0 }

// The bass's bearing, counting every pivot so far. It doesn't wrap at 360, so that the drawing
// never takes the long way round.
pub fn winding(game: Game) -> F64 {
  var heading = game.level.bass.heading, degrees = bearing(heading)
  for next in game.past.map(position => position.bass.heading) + [game.position.bass.heading] {
    if next == heading.clockwise { degrees += 90.0 }
    if next.clockwise == heading { degrees -= 90.0 }
    heading = next
  }

  degrees
}

// A bag on a lap is drawn to one side of its holder.
pub fn locate(place: Place, riders: [Rider], places: [Place]) -> Point {
  match place {
    :spot(cell) => center(cell)
    :lap(owner) => {
      holder = riders.find_where(rider => rider.who == owner) else panic("a lap with no owner")
      :spot(cell) = places[holder] else panic("a passenger on a lap")
      Point { x: center(cell).x + 30.0, y: center(cell).y + 9.0 }
    }
  }
}
