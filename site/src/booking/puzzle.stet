// A gig of the player's own. Any value of these types is a draft, and flaws.stet says which of them
// keep to the rules.
import ../fleet
import ../gigs { curbside, play_area }
import ../rules/bass { Bass }
import ../rules/cab { Cab, Door }
import ../rules/cast { Place, Rider, Who }
import ../rules/grid { Area, Cell, Side }
import ../rules/level { Level }
import ../rules/street { Prop, Street }

pub table Model | label: Str {
  bubble        | "Bubble car"
  sedan         | "Sedan"
  checker       | "Checker"
  wagon         | "Wagon"
  hackney       | "Hackney"
  hatchback     | "Hatchback"
  van           | "Van"
}

// `cell` is the square just inside the window, and `side` is the way out.
pub data Window { cell: Cell, side: Side }

// All of a gig but its title. Two booked gigs with the same puzzle are the same gig.
pub data Puzzle { model: Model, window: Window, furniture: Prop, bass: Bass, riders: List<Rider> }

pub data Booking { title: Text, puzzle: Puzzle }

pub fn Model.cab(self) -> Cab {
  match self {
    :bubble => fleet.bubble
    :sedan => fleet.sedan
    :checker => fleet.checker
    :wagon => fleet.wagon
    :hackney => fleet.hackney
    :hatchback => fleet.hatchback
    :van => fleet.van
  }
}

// The windows that can be rolled down: along the far side, in the hinged doors, and gig 11's.
pub fn Model.windows(self) -> List<Window> {
  cab = @cab()
  far_side = List.filled_by(cab.driver.x, x => Window { cell: Cell { x, y: 0 }, side: :north })
  hinged = cab.doors.filter(door => door.hanging is :hinged(_))
  var windows = far_side + hinged.map(door => Window { cell: door.cell, side: door.side })
  if self is :hackney {
    windows.push(Window { cell: Cell { x: 2, y: 2 }, side: :south })
  }

  windows
}

pub fn Model.door_with(self, window: Window) -> Door? {
  @cab().doors.first_where(door => door.cell == window.cell and door.side == window.side)
}

// Where a rider may start in this cab: its seats, and then for a bag its bare floor.
pub fn Model.starts(self, who: Who) -> List<Place> {
  cab = @cab()
  seats = cab.seats.map(seat => seat.cell)
  floor = cab.cabin.cells().filter(cell => cell != cab.driver and not seats.has(cell))
  (if who.is_bag { seats + floor } else { seats }).map(cell => Place.spot(cell))
}

// Where someone who rides comes in the list.
pub fn Puzzle.position_of(self, who: Who) -> Int {
  @riders.find_where(rider => rider.who == who) else panic("{who.label} doesn't ride")
}

// What a rider may have among their choices.
pub fn Puzzle.choices(self, who: Who) -> List<Place> {
  if who.is_bag {
    return @riders.filter(rider => not rider.who.is_bag).map(rider => Place.lap(rider.who))
  }

  cab = @model.cab()
  cab.seats.map(seat => Place.spot(seat.cell)) + [:spot(cab.driver)]
}

pub fn most_choices(who: Who) -> Int {
  if who.is_bag { 2 } else { 4 }
}

pub fn Puzzle.street(self) -> Street {
  curbside(@model.cab(), @window.cell.edge(@window.side), @furniture)
}

pub fn Puzzle.level(self) -> Level { Level { street: @street(), bass: @bass, riders: @riders } }

// The part of the play area that's past the curb.
pub fn Model.sidewalk(self) -> Area {
  cab = @cab()
  area = play_area(cab)
  Area { from: Cell { x: area.from.x, y: cab.cabin.to.y + 1 }, to: area.to }
}

// The start of a gig that can be played, to edit.
pub fn Puzzle.of(level: Level) -> Puzzle {
  street = level.street
  model = Model.all.first_where(model => model.cab() == street.cab) else panic("an unknown cab")
  window = model.windows().first_where(window => window.cell.edge(window.side) == street.window)
  Puzzle {
    model,
    window: window else panic("a window that doesn't roll down"),
    furniture: street.props[0],
    bass: level.bass,
    riders: level.riders,
  }
}
