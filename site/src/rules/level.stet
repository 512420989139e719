// A puzzle, and one moment in it.
import ./bass { Bass }
import ./cab { Door }
import ./cast { Place, Rider, are_distinct }
import ./grid { Cell }
import ./street { Street }

pub data Level { street: Street, bass: Bass, riders: List<Rider> }

// Everything that a move can change. The driver isn't here, because the driver never moves.
// `places` has one entry for each of the level's riders, and `folded` has the seats that are down.
pub data Position { bass: Bass, places: List<Place>, folded: List<Cell>, open: List<Door> }

pub fn Level.start(self) -> Position {
  Position {
    bass: @bass,
    places: @riders.map(rider => rider.start),
    folded: [],
    open: @street.cab.doors,
  }
}

// The bass is in nothing solid, and lies across nothing but the window, with its neck. `returns`
// leaves out only coordinates so large that they overflow.
pub spec fn is_clear(level: Level, position: Position) -> Bool {
  if level.street.fits(position.bass, position.open) returns fits { fits }
}

// Every rider has a place of their own, so no seat holds two and no lap holds two bags. Nobody is
// in the driver's seat, under the bass or on a folded seat.
pub spec fn is_seated(level: Level, position: Position) -> Bool {
  Position { bass, places, folded, .. } = position
  places.size == level.riders.size
    and (every i in 0..places.size {
      every j in 0..i { places[i] != places[j] }
    })
    and every place in places {
      if place is :spot(cell) {
        cell != level.street.cab.driver and not bass.cells().has(cell) and not folded.has(cell)
      }
    }
}

// Only the cab's own doors are open.
pub spec fn has_own_doors(level: Level, position: Position) -> Bool {
  every door in position.open { level.street.cab.doors.has(door) }
}

// A folded seat stays down, and a bag is never knocked off a lap.
pub spec fn stays_put(earlier: Position, later: Position) -> Bool {
  (every cell in earlier.folded { later.folded.has(cell) })
    and later.places.size == earlier.places.size
    and every rider, place in earlier.places {
      if place is :lap(_) { later.places[rider] == place }
    }
}

pub fn Level.allows(self, position: Position) -> Bool {
  claim result == (is_clear(self, position) and is_seated(self, position))

  off_limits = position.bass.cells() + position.folded + [@street.cab.driver]
  @street.fits(position.bass, position.open)
    and position.places.size == @riders.size
    and are_distinct(position.places)
    and position.places.all(place => not place.is_among(off_limits))
}

pub fn Level.is_solved(self, position: Position) -> Bool {
  spec cabin = @street.cab.cabin
  spec bass = position.bass

  // The cab leaves just when every door is shut, the body is inside, and the neck is either inside
  // or out of the window.
  claim if @street.fits(bass, position.open) {
    result
      == (position.open.is_empty()
        and cabin.has(bass.base())
        and cabin.has(bass.middle)
        and (cabin.has(bass.neck()) or bass.collar() == @street.window))
  }

  position.open.is_empty() and @street.cab.cabin.has(position.bass.middle)
}
