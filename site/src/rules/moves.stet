// What comes of a move.
import ./bass { Bass, Motion }
import ./cab { Door }
import ./level { Level, Position, is_clear, is_seated }
import ./shuffle { Hop, Push, after_hops, is_fair, must_move, shuffle }
import ./street { Obstacle, Street }

// `swing` shuts a door that's open, and opens one that's shut.
pub type Move = carry(Motion) | swing(Door)

// Only `done` changes anything. In `stuck`, the hops are those that led to the rider who has
// nowhere to go.
pub type Outcome =
  | done(after: Position, hops: List<Hop>)
  | stuck(rider: Int, hops: List<Hop>)
  | blocked(Obstacle)
  | bass_in_doorway

pub fn attempt(level: Level, position: Position, move: Move) -> Outcome {
  require position.places.size == level.riders.size
  claim if result is :done(after, _) { is_clear(level, after) }
  claim if result is :done(after, _) and is_seated(level, position) { is_seated(level, after) }

  match move {
    :carry(motion) => carry(level, position, motion)
    :swing(door) => swing(level, position, door)
  }
}

// What a motion would do to the cabin, if nothing solid were in its way.
pub fn push_of(street: Street, position: Position, motion: Motion) -> Push {
  sweep = position.bass.sweep(motion)
  crossed = if sweep.threaded is some(edge) { sweep.edges + [edge] } else { sweep.edges }
  folding = street.cab.folded_by(crossed).filter(cell => not position.folded.has(cell))
  Push {
    touched: sweep.cells + folding,
    covered: position.bass.after(motion).cells(),
    folded: position.folded + folding,
    driver: street.cab.driver,
  }
}

fn carry(level: Level, position: Position, motion: Motion) -> Outcome {
  require position.places.size == level.riders.size
  claim if result is :done(after, _) { is_clear(level, after) }
  claim if result is :done(after, _) and is_seated(level, position) { is_seated(level, after) }

  // The riders end up where their hops took them, and nobody else moves.
  claim if result is :done(after, hops) {
    (every hop in hops { after.places[hop.rider] == hop.to })
      and every rider, place in position.places {
        after.places[rider] == place or any hop in hops { hop.rider == rider }
      }
  }

  // Every hop follows the rider's list, and a move is made only if nobody's left who has to move.
  spec nudge = push_of(level.street, position, motion)
  claim if result is :done(_, hops) {
    (every i, hop in hops {
      is_fair(hop, level.riders, position.places, nudge, hops[..i])
    })
      and every rider in 0..position.places.size {
        not must_move(rider, position.places, nudge, hops)
      }
  }

  // A bag is never knocked off a lap.
  claim if result is :done(after, _) {
    every rider, place in position.places {
      if place is :lap(_) { after.places[rider] == place }
    }
  }

  if level.street.obstacle_to(position.bass.sweep(motion), position.open) is some(obstacle) {
    return :blocked(obstacle)
  }

  push = push_of(level.street, position, motion)
  chain = shuffle(level.riders, position.places, push)
  if chain.stuck is some(rider) { return :stuck(rider, chain.hops) }

  after = Position {
    bass: position.bass.after(motion),
    places: after_hops(position.places, chain.hops),
    folded: push.folded,
    open: position.open,
  }

  :done(after, chain.hops)
}

fn swing(level: Level, position: Position, door: Door) -> Outcome {
  claim if result is :done(after, _) { is_clear(level, after) }
  claim if result is :done(after, _) and is_seated(level, position) { is_seated(level, after) }

  // A door moves nobody, and nothing but the doors.
  claim if result is :done(after, _) { after == Position { ..position, open: after.open } }

  street = level.street
  open = street.cab.doors.filter(other => position.open.has(other) != (other == door))
  if is_in_swing(street, position.bass, door) or not street.fits(position.bass, open) {
    return :bass_in_doorway
  }

  :done(Position { ..position, open }, [])
}

// A door can swing over the neck if its own window is the one that's rolled down.
fn is_in_swing(street: Street, bass: Bass, door: Door) -> Bool {
  cell = door.swing() else return false
  is_threaded = cell == bass.neck() and bass.collar() == street.window and door.fills(street.window)
  bass.cells().has(cell) and not is_threaded
}

// A move that was tried, or is only being looked at, with what comes of it.
pub data Trial { before: Position, move: Move, outcome: Outcome }

pub fn Trial.is_done(self) -> Bool { @outcome is :done(_, _) }

pub fn Trial.hops(self) -> List<Hop> {
  match @outcome {
    :done(_, hops) | :stuck(_, hops) => hops
    else => []
  }
}

pub fn Trial.stuck_rider(self) -> Int? {
  if @outcome is :stuck(rider, _) { rider } else { none }
}
