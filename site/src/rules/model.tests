// The rules over again, written from README.md, for tests to compare with. This reads a level's
// fields, and calls none of the game's own code.
import ./bass { Motion }
import ./cab { Door }
import ./cast { Place }
import ./grid { Cell, Side }
import ./level { Level, Position }
import ./moves { Move }

// Points are counted in half squares, so the line between two squares has one odd coordinate.
type Point = (Int, Int)

// `ahead` is half a square toward the neck. `down` goes by the cab's seats, and `open` by its
// doors.
pub data World {
  middle: Point,
  ahead: Point,
  places: List<Place>,
  down: List<Bool>,
  open: List<Bool>,
}

table half_step(side: Side) -> Point {
  :north => (0, -1)
  :east  => (1, 0)
  :south => (0, 1)
  :west  => (-1, 0)
}

fn point(cell: Cell) -> Point { (2 * cell.x, 2 * cell.y) }

fn shifted(from: Point, step: Point, times: Int = 1) -> Point {
  (from.0 + step.0 * times, from.1 + step.1 * times)
}

fn line(cell: Cell, side: Side) -> Point { shifted(point(cell), half_step(side)) }

pub fn world_of(level: Level, position: Position) -> World {
  World {
    middle: point(position.bass.middle),
    ahead: half_step(position.bass.heading),
    places: position.places,
    down: level.street.cab.seats.map(seat => position.folded.has(seat.cell)),
    open: level.street.cab.doors.map(door => position.open.has(door)),
  }
}

pub fn first_world(level: Level) -> World {
  World {
    middle: point(level.bass.middle),
    ahead: half_step(level.bass.heading),
    places: level.riders.map(rider => rider.start),
    down: level.street.cab.seats.map(_ => false),
    open: level.street.cab.doors.map(_ => true),
  }
}

pub fn all_moves(level: Level) -> List<Move> {
  Side.all.map(side => Move.carry(:slide(side)))
    + [Move.carry(:pivot(:clockwise)), :carry(:pivot(:counterclockwise))]
    + level.street.cab.doors.map(door => Move.swing(door))
}

// A point along the bass, from its base at -2 to its neck at 2.
fn World.along(self, distance: Int) -> Point { shifted(@middle, @ahead, times: distance) }

fn World.points(self) -> List<Point> { [-2, -1, 0, 1, 2].map(distance => @along(distance)) }

fn is_within(at: Point, from: Cell, to: Cell, margin: Int) -> Bool {
  2 * from.x - margin <= at.0 <= 2 * to.x + margin
    and 2 * from.y - margin <= at.1 <= 2 * to.y + margin
}

fn window(level: Level) -> Point {
  edge = level.street.window
  (edge.first.x + edge.second.x, edge.first.y + edge.second.y)
}

fn doorway(door: Door) -> List<Point> {
  first = line(door.cell, door.side)
  if door.hanging is :sliding { [first, shifted(first, (2, 0))] } else { [first] }
}

fn doorstep(door: Door) -> Point { shifted(point(door.cell), half_step(door.side), times: 2) }

// Whether something stops the bass at a point. `is_neck` says that only the neck gets there, end
// on.
fn is_solid(level: Level, open: [Bool], at: Point, is_neck: Bool) -> Bool {
  (street, cab) = (level.street, level.street.cab)
  is_inside = is_within(at, cab.cabin.from, cab.cabin.to, 0)
  if at.0 % 2 == 0 and at.1 % 2 == 0 {
    tail = Cell { x: cab.cabin.from.x - Int(cab.has_trunk), y: cab.cabin.from.y }
    nose = Cell { x: cab.cabin.to.x + 1, y: cab.cabin.to.y }
    return not is_within(at, street.area.from, street.area.to, 0)
      or (is_within(at, tail, nose, 0) and not is_inside)
      or at == point(cab.driver)
      or street.props.any(prop => point(prop.cell) == at)
  }

  var is_wall = is_within(at, cab.cabin.from, cab.cabin.to, 1) and not is_inside
  if is_neck and at == window(level) { is_wall = false }
  for index, door in cab.doors {
    if not open[index] { continue }
    if doorway(door).has(at) { is_wall = false }
    if door.hanging is :hinged(hinge) and shifted(doorstep(door), half_step(hinge)) == at {
      return true
    }
  }

  is_wall or cab.seats.any(seat => not seat.folds and line(seat.cell, seat.back) == at)
}

// The squares and lines in the rectangle between two points.
fn rectangle(a: Point, b: Point) -> List<Point> {
  var points = List<Point>()
  for x in min(a.0, b.0)..=max(a.0, b.0) {
    for y in min(a.1, b.1)..=max(a.1, b.1) {
      if x % 2 == 0 or y % 2 == 0 { points.push((x, y)) }
    }
  }

  points
}

// Sends a rider to their first available place, and then whoever was sitting there.
fn scoot(level: Level, edit world: World, edit moved: List<Int>, rider: Int) -> Bool {
  seats = level.street.cab.seats
  closed = world.points()
    + [point(level.street.cab.driver)]
    + List.filled_by(seats.size, i => i).filter(i => world.down[i]).map(i => point(seats[i].cell))
  for wish in level.riders[rider].wishes {
    if wish == world.places[rider] or moved.any(other => world.places[other] == wish) { continue }
    if wish is :spot(cell) and closed.has(point(cell)) { continue }
    sitter = world.places.find(wish)
    if wish is :lap(_) and sitter is not none { continue }
    world.places[rider] = wish
    moved.push(rider)
    return if sitter is some(other) { scoot(level, edit world, edit moved, other) } else { true }
  }

  false
}

fn carried(level: Level, before: World, motion: Motion) -> World? {
  var world = before
  match motion {
    :slide(side) => world.middle = shifted(before.middle, half_step(side), times: 2)
    :pivot(:clockwise) => world.ahead = (-before.ahead.1, before.ahead.0)
    :pivot(:counterclockwise) => world.ahead = (before.ahead.1, -before.ahead.0)
  }

  path = if motion is :pivot(_) {
    rectangle(before.along(2), world.along(2)) + rectangle(before.along(-2), world.along(-2))
  } else {
    rectangle(before.along(2), world.along(-2)) + rectangle(before.along(-2), world.along(2))
  }

  is_end_on = world.middle == before.along(2) or world.middle == before.along(-2)
  body = rectangle(before.middle, world.along(-2)) + rectangle(before.along(-2), world.middle)
  if path.any(at => is_solid(level, world.open, at, is_end_on and not body.has(at))) { return none }

  var touched = copy path
  for index, seat in level.street.cab.seats {
    if seat.folds and path.has(line(seat.cell, seat.back)) {
      world.down[index] = true
      touched.push(point(seat.cell))
    }
  }

  var moved = List<Int>()
  for rider, place in before.places {
    if place is :spot(cell) and touched.has(point(cell)) and not moved.has(rider) {
      if not scoot(level, edit world, edit moved, rider) { return none }
    }
  }

  world
}

fn swung(level: Level, before: World, door: Door) -> World? {
  is_neck_out = before.along(1) == window(level) and doorway(door).has(window(level))
  in_the_way = if is_neck_out { before.points()[..3] } else { before.points()[..] }
  if doorway(door).any(at => in_the_way.has(at)) { return none }
  if door.hanging is :hinged(_) and in_the_way.has(doorstep(door)) { return none }

  var world = before
  index = level.street.cab.doors.find(door) else panic("that isn't this cab's door")
  world.open[index] = not world.open[index]
  world
}

// What comes of a move, or none if it's canceled.
pub fn next_world(level: Level, world: World, move: Move) -> World? {
  match move {
    :carry(motion) => carried(level, world, motion)
    :swing(door) => swung(level, world, door)
  }
}

pub fn is_finished(level: Level, world: World) -> Bool {
  cabin = level.street.cab.cabin
  [-2, 0].all(distance => is_within(world.along(distance), cabin.from, cabin.to, 0))
    and (is_within(world.along(2), cabin.from, cabin.to, 0) or world.along(1) == window(level))
    and not world.open.has(true)
}

// The fewest moves to a finish, from each world that play can reach and that still has one. The
// game's search goes forward from a position, and this goes backward from all the finishes.
pub fn moves_left(level: Level) -> Map<World, Int> {
  var worlds = Set.of([first_world(level)]), sources = Map<World, List<World>>(), next = 0
  while next < worlds.size {
    world = copy worlds.key_at(next)
    next += 1
    for after in all_moves(level).filter_map(move => next_world(level, world, move)) {
      worlds.add(after)
      sources.get_or_insert(after, []).push(world)
    }
  }

  var left = Map<World, Int>(), ring = worlds.keys().filter(world => is_finished(level, world))
  var distance = 0
  while not ring.is_empty() {
    var outer = List<World>()
    for world in ring {
      if left.has(world) { continue }
      left[world] = distance
      if sources.get(world) is some(earlier) { outer.extend(earlier) }
    }

    ring = outer
    distance += 1
  }

  left
}
