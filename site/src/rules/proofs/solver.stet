// What a search knows as it goes, and why that makes its advice right.
part of solver

spec fn is_reached(visits: [Visit], position: Position) -> Bool {
  any visit in visits { visit.position == position }
}

spec fn is_reached_in(visits: [Visit], position: Position, moves: Int) -> Bool {
  any visit in visits { visit.position == position and visit.distance <= moves }
}

// Each visit is one move on from an earlier one, unless the search set out from it. Then it's
// `start`, or was found to be lost.
spec fn are_linked(level: Level, visits: [Visit], start: Position) -> Bool {
  every index, visit in visits {
    if visit.reached_by is some((earlier, move)) {
      0 <= earlier < index
        and leads_to(level, visits[earlier].position, move) == visit.position
        and visit.distance == visits[earlier].distance + 1
    } else {
      visit.distance == 0 and (visit.position == start or is_lost(level, visit.position))
    }
  }
}

// None of the visits before `next` is a finish, and each move from one leads to another visit.
spec fn are_expanded(level: Level, visits: [Visit], next: Int) -> Bool {
  require 0 <= next <= visits.size

  every index in 0..next {
    not level.is_solved(visits[index].position) and every move: Move {
      if leads_to(level, visits[index].position, move) is some(after) { is_reached(visits, after) }
    }
  }
}

// The visits are in order of distance, those that are waiting are within a move of each other,
// and none has missed a shortcut from one before `next`.
spec fn is_nearest_first(level: Level, visits: [Visit], next: Int) -> Bool {
  require 0 <= next <= visits.size

  (every later in 0..visits.size {
    every index in 0..later { visits[index].distance <= visits[later].distance }
  })
    and (next == visits.size
      or every visit in visits { visit.distance <= visits[next].distance + 1 })
    and every index in 0..next {
      every move: Move {
        if leads_to(level, visits[index].position, move) is some(after) {
          is_reached_in(visits, after, visits[index].distance + 1)
        }
      }
    }
}

// `visits` is `first`, and then some more at this distance.
spec fn extends(first: [Visit], visits: [Visit], distance: Int) -> Bool {
  first.size <= visits.size
    and (every index, visit in first { visits[index] == visit })
    and every index in first.size..visits.size { visits[index].distance == distance }
}

// Once there's nothing left to try, no route gets out of the visits.
proof fn all_are_lost(level: Level, visits: [Visit]) {
  require are_expanded(level, visits, visits.size)
  claim every visit in visits { is_lost(level, visit.position) }

  prove every index in 0..visits.size {
    every route: List<Move> { not finishes(level, visits[index].position, route) }
  } by {
    stays_lost(level, visits, index, route)
  }
}

proof fn stays_lost(level: Level, visits: [Visit], index: Int, route: [Move]) {
  require are_expanded(level, visits, visits.size), 0 <= index < visits.size
  decreases route.size
  claim not finishes(level, visits[index].position, route)

  if route.size > 0 and leads_to(level, visits[index].position, route[0]) is some(after) {
    prove every other in 0..visits.size {
      if visits[other].position == after { not finishes(level, after, route[1..]) }
    } by {
      stays_lost(level, visits, other, route[1..])
    }
  }
}

// To finish, a route has to get as far as a visit that's still waiting.
proof fn none_is_shorter(level: Level, visits: [Visit], next: Int, start: Position) {
  require 0 <= next < visits.size, is_reached_in(visits, start, 0)
  require are_expanded(level, visits, next), is_nearest_first(level, visits, next)
  claim every route: List<Move> {
    if finishes(level, start, route) { visits[next].distance <= route.size }
  }

  prove every index in 0..visits.size {
    every route: List<Move> {
      if finishes(level, visits[index].position, route) {
        visits[next].distance <= visits[index].distance + route.size
      }
    }
  } by {
    is_far_enough(level, visits, next, index, route)
  }
}

proof fn is_far_enough(level: Level, visits: [Visit], next: Int, index: Int, route: [Move]) {
  require 0 <= next < visits.size, 0 <= index < visits.size
  require are_expanded(level, visits, next), is_nearest_first(level, visits, next)
  decreases route.size
  claim if finishes(level, visits[index].position, route) {
    visits[next].distance <= visits[index].distance + route.size
  }

  if index < next
      and route.size > 0
      and leads_to(level, visits[index].position, route[0]) is some(after) {
    prove every other in 0..visits.size {
      if visits[other].position == after and finishes(level, after, route[1..]) {
        visits[next].distance <= visits[other].distance + route.size - 1
      }
    } by {
      is_far_enough(level, visits, next, other, route[1..])
    }
  }
}
