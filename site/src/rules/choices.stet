// Which of a rider's choices the list strikes out.
import ./cast { Place }
import ./level { Level, Position }
import ./moves { Move, attempt }
import ./shuffle { Push, Snag, snag }

// What keeps a rider from a place as things stand, before any move.
pub fn closure(level: Level, position: Position, rider: Int, place: Place) -> Snag? {
  require position.places.size == level.riders.size

  // No move sends a rider to a place that's struck out.
  claim if result is not none {
    every move: Move { not sends(level, position, move, rider, place) }
  }

  push = Push {
    touched: [],
    covered: position.bass.cells(),
    folded: position.folded,
    driver: level.street.cab.driver,
  }

  snag(rider, place, position.places, push, [])
}

spec fn sends(level: Level, position: Position, move: Move, rider: Int, place: Place) -> Bool {
  require position.places.size == level.riders.size

  attempt(level, position, move) is :done(_, hops)
    and any hop in hops { hop.rider == rider and hop.to == place }
}
