// What comes of a move.
import ./bass { Bass, Motion, crosses, is_carried, lies_on, sweeps }
import ./cab { Cab, Door }
import ./cast { Place, are_distinct }
import ./grid { Cell }
import ./level { Level, Position, has_own_doors, is_clear, is_seated, stays_put }
import ./shuffle { Hop, Push, after_hops, has_turn, is_available, is_fair, must_move, shuffle }
import ./street { Obstacle, Street, is_passable }

// `swing` shuts a door that's open, and opens one that's shut.
pub type Move = carry(Motion) | swing(Door)

// Only `done` changes anything. In `stuck`, the hops are those that led to the rider who has
// nowhere to go.
pub type Outcome =
  | done(after: Position, hops: List<Hop>)
  | stuck(rider: Int, hops: List<Hop>)
  | blocked(Obstacle)
  | bass_in_doorway

pub fn attempt(level: Level, position: Position, move: Move) -> Outcome {
  require position.places.size == level.riders.size
  claim if result is :done(after, _) { is_clear(level, after) }
  claim if result is :done(after, _) and is_seated(level, position) { is_seated(level, after) }
  claim if result is :done(after, _) and has_own_doors(level, position) {
    has_own_doors(level, after)
  }

  claim if result is :done(after, _) { stays_put(position, after) }
  claim match move {
    :carry(motion) => is_carry(level, position, motion, result)
    :swing(door) => is_swing(level, position, door, result)
  }

  match move {
    :carry(motion) => carry(level, position, motion)
    :swing(door) => swing(level, position, door)
  }
}

// What a motion would do to the cabin, if nothing solid were in its way.
pub fn push_of(street: Street, position: Position, motion: Motion) -> Push {
  spec from = position.bass
  spec to = from.after(motion)
  claim result.driver == street.cab.driver
  claim every cell: Cell { result.covered.has(cell) == lies_on(to, cell.x, cell.y) }

  // A seat that's down stays down, and another folds just when the bass crosses its striped back.
  claim every cell: Cell {
    result.folded.has(cell) == (position.folded.has(cell) or folds(street.cab, from, to, cell))
  }

  // The bass touches the squares that it sweeps, and the seats that it folds.
  claim every cell: Cell {
    result.touched.has(cell)
      == (sweeps(from, to, cell.x, cell.y)
        or (result.folded.has(cell) and not position.folded.has(cell)))
  }

  sweep = position.bass.sweep(motion)
  crossed = if sweep.threaded is some(edge) { sweep.edges + [edge] } else { sweep.edges }
  prove every seat in street.cab.seats {
    if seat.folds {
      crossed.has(seat.cell.edge(seat.back)) == crosses(from, to, seat.cell, seat.back)
    }
  }

  folding = street.cab.folded_by(crossed).filter(cell => not position.folded.has(cell))
  prove every cell: Cell {
    folding.has(cell) == (folds(street.cab, from, to, cell) and not position.folded.has(cell))
  }

  Push {
    touched: sweep.cells + folding,
    covered: position.bass.after(motion).cells(),
    folded: position.folded + folding,
    driver: street.cab.driver,
  }
}

fn carry(level: Level, position: Position, motion: Motion) -> Outcome {
  require position.places.size == level.riders.size
  claim if result is :done(after, _) { is_clear(level, after) }
  claim if result is :done(after, _) and is_seated(level, position) { is_seated(level, after) }
  claim if result is :done(after, _) { stays_put(position, after) }
  claim is_carry(level, position, motion, result)

  if level.street.obstacle_to(position.bass.sweep(motion), position.open) is some(obstacle) {
    return :blocked(obstacle)
  }

  push = push_of(level.street, position, motion)
  chain = shuffle(level.riders, position.places, push)
  if chain.stuck is some(rider) { return :stuck(rider, chain.hops) }

  after = Position {
    bass: position.bass.after(motion),
    places: after_hops(position.places, chain.hops),
    folded: push.folded,
    open: position.open,
  }

  :done(after, chain.hops)
}

fn swing(level: Level, position: Position, door: Door) -> Outcome {
  claim if result is :done(after, _) { is_clear(level, after) }
  claim if result is :done(after, _) and is_seated(level, position) { is_seated(level, after) }
  claim is_swing(level, position, door, result)

  street = level.street
  open = street.cab.doors.filter(other => position.open.has(other) != (other == door))
  if is_in_swing(street, position.bass, door) or not street.fits(position.bass, open) {
    return :bass_in_doorway
  }

  :done(Position { ..position, open }, [])
}

// A door can swing over the neck if its own window is the one that's rolled down.
fn is_in_swing(street: Street, bass: Bass, door: Door) -> Bool {
  cell = door.swing() else return false
  is_threaded = cell == bass.neck() and bass.collar() == street.window and door.fills(street.window)
  bass.cells().has(cell) and not is_threaded
}

// A move that was tried, or is only being looked at, with what comes of it.
pub data Trial { before: Position, move: Move, outcome: Outcome }

pub fn Trial.is_done(self) -> Bool { @outcome is :done(_, _) }

pub fn Trial.hops(self) -> List<Hop> {
  match @outcome {
    :done(_, hops) | :stuck(_, hops) => hops
    else => []
  }
}

pub fn Trial.stuck_rider(self) -> Int? {
  if @outcome is :stuck(rider, _) { rider } else { none }
}

// The rest of this file says what a move has to come to. Each way of refusing one needs a reason.

spec fn is_carry(level: Level, before: Position, motion: Motion, outcome: Outcome) -> Bool {
  require before.places.size == level.riders.size

  (riders, places) = (level.riders, before.places)
  push = push_of(level.street, before, motion)
  is_way_clear = is_passable(level.street, before.bass.sweep(motion), before.open)
  match outcome {
    // The bass goes where it was sent, everyone who was nudged has moved, and the doors are as
    // they were.
    :done(after, hops) => is_way_clear
      and is_carried(before.bass, motion, after.bass)
      and is_chain(level, places, push, hops)
      and (every rider in 0..places.size { not must_move(rider, places, push, hops) })
      and are_made(hops, places, after.places)
      and after.folded == push.folded
      and after.open == before.open

    // The chain got as far as someone who had to move, and had nowhere to go.
    :stuck(rider, hops) => is_way_clear
      and is_chain(level, places, push, hops)
      and must_move(rider, places, push, hops)
      and (if are_distinct(places) { has_turn(rider, places, push, hops) })
      and every wish in riders[rider].wishes { not is_available(rider, wish, places, push, hops) }

    :blocked(_) => not is_way_clear
    :bass_in_doorway => false
  }
}

// Each rider was nudged, waited their turn, and took the first available place on their list.
spec fn is_chain(level: Level, places: [Place], push: Push, hops: [Hop]) -> Bool {
  require places.size == level.riders.size

  every i, hop in hops {
    is_fair(hop, level.riders, places, push, hops[..i])
      and if are_distinct(places) { has_turn(hop.rider, places, push, hops[..i]) }
  }
}

// The riders end up where their hops took them, and nobody else moves.
spec fn are_made(hops: [Hop], before: [Place], after: [Place]) -> Bool {
  after.size == before.size
    and (every hop in hops { 0 <= hop.rider < after.size and after[hop.rider] == hop.to })
    and every rider, place in before {
      after[rider] == place or any hop in hops { hop.rider == rider }
    }
}

spec fn folds(cab: Cab, from: Bass, to: Bass, cell: Cell) -> Bool {
  any seat in cab.seats {
    seat.cell == cell and seat.folds and crosses(from, to, cell, seat.back)
  }
}

spec fn is_swing(level: Level, before: Position, door: Door, outcome: Outcome) -> Bool {
  (street, bass) = (level.street, before.bass)
  match outcome {
    // That door changes and no other does. It moves nobody, and doesn't pass through the bass.
    :done(after, hops) => hops.is_empty()
      and after == Position { ..before, open: after.open }
      and (every other in after.open { street.cab.doors.has(other) })
      and (every other in street.cab.doors {
        after.open.has(other)
          == if other == door { not before.open.has(other) } else { before.open.has(other) }
      })
      and not would_hit(street, bass, door)

    // A door is held up only if it would hit the bass, or end up across it.
    :bass_in_doorway => if street.fits(bass, before.open) and has_own_doors(level, before) {
      would_hit(street, bass, door)
        or door.fills(bass.waist())
        or (door.fills(bass.collar()) and bass.collar() != street.window)
        or door.leaf() == bass.waist()
        or door.leaf() == bass.collar()
    }

    else => false
  }
}

// The door swings through the body, or through a neck that isn't in the door's own window.
spec fn would_hit(street: Street, bass: Bass, door: Door) -> Bool {
  door.swing() is some(cell)
    and (cell == bass.base()
      or cell == bass.middle
      or (cell == bass.neck()
        and not (bass.collar() == street.window and door.fills(bass.collar()))))
}
