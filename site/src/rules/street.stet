// The things that don't scoot: the cab's walls and doors, its driver and the street furniture.
import ./bass { Bass, Sweep }
import ./cab { Cab, Door }
import ./grid { Area, Cell, Edge }

pub table Fixture | label: Str {
  hydrant         | "hydrant"
  lamp            | "street lamp"
  mailbox         | "mailbox"
}

pub data Prop { fixture: Fixture, key cell: Cell }

// `window` is the one window that's rolled down. It may be in a door.
pub data Street { area: Area, cab: Cab, window: Edge, props: List<Prop> = [] }

// What stops the bass. A door is stopped only by the bass itself.
pub type Obstacle = out_of_reach | driver | bodywork | prop(Fixture) | door | window | seatback

pub fn Street.obstacle_in(self, cell: Cell) -> Obstacle? {
  // A square is free if it's in the cabin or off the car, and has neither the driver nor a prop.
  claim (result is none)
    == (@area.has(cell)
      and (@cab.cabin.has(cell) or not @cab.outline().has(cell))
      and cell != @cab.driver
      and every prop in @props { prop.cell != cell })

  if cell == @cab.driver { return :driver }
  if not @area.has(cell) { return :out_of_reach }
  if @cab.outline().has(cell) and not @cab.cabin.has(cell) { return :bodywork }
  prop = try @props.first_where(prop => prop.cell == cell)
  :prop(prop.fixture)
}

// What stands on an edge, while the doors in `open` are open. A seatback that folds is no obstacle.
pub fn Street.obstacle_on(self, edge: Edge, open: [Door]) -> Obstacle? {
  claim (result is none) == (is_unbarred(self, edge, open) and not is_walled(self, edge, open))

  if open.any(door => door.leaf() == edge) { return :door }
  if @cab.is_wall(edge) and not open.any(door => door.fills(edge)) {
    if edge == @window {
      return if @has_fixed_back(edge) { :seatback } else { :window }
    }

    return if @cab.doors.any(door => door.fills(edge)) { :door } else { :bodywork }
  }

  if @has_fixed_back(edge) { :seatback } else { none }
}

fn Street.has_fixed_back(self, edge: Edge) -> Bool {
  @cab.seats.any(seat => not seat.folds and seat.cell.edge(seat.back) == edge)
}

// The same for the neck, which fits through the window end on.
pub fn Street.obstacle_to_neck(self, edge: Edge, open: [Door]) -> Obstacle? {
  claim (result is none)
    == (is_unbarred(self, edge, open) and (edge == @window or not is_walled(self, edge, open)))

  obstacle = try @obstacle_on(edge, open)
  if obstacle is :window { none } else { obstacle }
}

// Nothing stands anywhere that a motion passes over.
pub spec fn is_passable(street: Street, sweep: Sweep, open: [Door]) -> Bool {
  opaque

  (every edge in sweep.edges { street.obstacle_on(edge, open) is none })
    and (if sweep.threaded is some(edge) { street.obstacle_to_neck(edge, open) is none })
    and every cell in sweep.cells { street.obstacle_in(cell) is none }
}

pub fn Street.obstacle_to(self, sweep: Sweep, open: [Door]) -> Obstacle? {
  claim (result is none) == is_passable(self, sweep, open)

  for edge in sweep.edges {
    if @obstacle_on(edge, open) is some(obstacle) { return obstacle }
  }

  if sweep.threaded is some(edge) and @obstacle_to_neck(edge, open) is some(obstacle) {
    return obstacle
  }

  for cell in sweep.cells {
    if @obstacle_in(cell) is some(obstacle) { return obstacle }
  }

  none
}

// Whether the bass can lie here: in nothing solid, and across nothing but the window, with its
// neck.
pub fn Street.fits(self, bass: Bass, open: [Door]) -> Bool {
  spec waist = bass.waist()
  spec collar = bass.collar()
  claim if result { not bass.cells().has(@cab.driver) }
  claim result
    == ((every cell in bass.cells() { @obstacle_in(cell) is none })
      and is_unbarred(self, waist, open)
      and is_unbarred(self, collar, open)
      and not is_walled(self, waist, open)
      and (collar == @window or not is_walled(self, collar, open)))

  bass.cells().all(cell => @obstacle_in(cell) is none)
    and @obstacle_on(bass.waist(), open) is none
    and @obstacle_to_neck(bass.collar(), open) is none
}

// Neither an open door nor a seatback that doesn't fold stands on this edge.
spec fn is_unbarred(street: Street, edge: Edge, open: [Door]) -> Bool {
  (every door in open { door.leaf() != edge })
    and every seat in street.cab.seats { seat.folds or seat.cell.edge(seat.back) != edge }
}

// The edge leads into or out of the cabin, and not by an open door.
spec fn is_walled(street: Street, edge: Edge, open: [Door]) -> Bool {
  street.cab.cabin.has(edge.first) != street.cab.cabin.has(edge.second)
    and every door in open { not door.fills(edge) }
}
