// Which of a rider's choices the list strikes out.
import ./bass { Motion }
import ./cast { Place }
import ./level { Level, Position }
import ./moves { attempt, push_of }
import ./shuffle { Push, Snag, is_available, snag }

// What keeps a rider from a place in the `planned` motion, or without one, in any motion. The bass
// closes the seats that it ends up on, so until there's a plan it closes none.
pub fn closure(
  level: Level,
  position: Position,
  planned: Motion?,
  rider: Int,
  place: Place,
) -> Snag? {
  require 0 <= rider < position.places.size == level.riders.size

  // No move sends a rider to a place that's struck out.
  claim if result is not none {
    every motion: Motion {
      if planned is none or planned == motion { stays_out(level, position, motion, rider, place) }
    }
  }

  // In a planned motion, a place that's left open is available to whoever goes first.
  claim if result is none and planned is some(motion) {
    is_available(rider, place, position.places, push_of(level.street, position, motion), [])
  }

  push = match planned {
    some(motion) => push_of(level.street, position, motion)
    none => Push {
      touched: [],
      covered: [],
      folded: position.folded,
      driver: level.street.cab.driver,
    }
  }

  snag(rider, place, position.places, push, [])
}

// `returns` leaves out only coordinates so large that they overflow.
spec fn stays_out(
  level: Level,
  position: Position,
  motion: Motion,
  rider: Int,
  place: Place,
) -> Bool {
  require position.places.size == level.riders.size

  if attempt(level, position, :carry(motion)) returns outcome {
    if outcome is :done(_, hops) {
      every hop in hops { hop.rider != rider or hop.to != place }
    }
  }
}
