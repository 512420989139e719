// The things that don't scoot: the cab's walls and doors, its driver and the street furniture.
import ./bass { Bass, Sweep }
import ./cab { Cab, Door }
import ./grid { Area, Cell, Edge }

pub table Fixture | label: Str {
  hydrant         | "hydrant"
  lamp            | "street lamp"
  mailbox         | "mailbox"
}

pub data Prop { fixture: Fixture, key cell: Cell }

// `window` is the one window that's rolled down. It may be in a door.
pub data Street { area: Area, cab: Cab, window: Edge, props: List<Prop> = [] }

// What stops the bass, or a door.
pub type Obstacle = out_of_reach | driver | bodywork | prop(Fixture) | door | window | seatback

pub fn Street.obstacle_in(self, cell: Cell) -> Obstacle? {
  if cell == @cab.driver { return :driver }
  if not @area.has(cell) { return :out_of_reach }
  if @cab.outline().has(cell) and not @cab.cabin.has(cell) { return :bodywork }
  prop = try @props.first_where(prop => prop.cell == cell)
  :prop(prop.fixture)
}

// What stands on an edge, while the doors in `open` are open. A seatback that folds is no obstacle.
pub fn Street.obstacle_on(self, edge: Edge, open: [Door]) -> Obstacle? {
  if open.any(door => door.leaf() == edge) { return :door }
  if @cab.is_wall(edge) and not open.any(door => door.fills(edge)) {
    if edge == @window { return :window }
    return if @cab.doors.any(door => door.fills(edge)) { :door } else { :bodywork }
  }

  if @cab.seats.any(seat => not seat.folds and seat.cell.edge(seat.back) == edge) {
    return :seatback
  }

  none
}

// The same for the neck, which fits through the window end on.
pub fn Street.obstacle_to_neck(self, edge: Edge, open: [Door]) -> Obstacle? {
  obstacle = try @obstacle_on(edge, open)
  if obstacle is :window { none } else { obstacle }
}

pub fn Street.obstacle_to(self, sweep: Sweep, open: [Door]) -> Obstacle? {
  claim if result is none {
    (every edge in sweep.edges { @obstacle_on(edge, open) is none })
      and (if sweep.threaded is some(edge) { @obstacle_to_neck(edge, open) is none })
      and every cell in sweep.cells { @obstacle_in(cell) is none }
  }

  for edge in sweep.edges {
    if @obstacle_on(edge, open) is some(obstacle) { return obstacle }
  }

  if sweep.threaded is some(edge) and @obstacle_to_neck(edge, open) is some(obstacle) {
    return obstacle
  }

  for cell in sweep.cells {
    if @obstacle_in(cell) is some(obstacle) { return obstacle }
  }

  none
}

// Whether the bass can lie here: in nothing solid, and across nothing but the window, with its
// neck.
pub fn Street.fits(self, bass: Bass, open: [Door]) -> Bool {
  claim if result { not bass.cells().has(@cab.driver) }

  bass.cells().all(cell => @obstacle_in(cell) is none)
    and @obstacle_on(bass.waist(), open) is none
    and @obstacle_to_neck(bass.collar(), open) is none
}
