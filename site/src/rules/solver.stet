// Finds a shortest way to finish, by trying every move from every position, nearest first.
import ./bass { motions }
import ./game { Game }
import ./level { Level, Position }
import ./moves { Move, attempt }

part proofs/solver

// A full lap and a folded seat stay that way, so a game can be lost. `undo` then says how many
// moves to take back.
pub type Advice = route(List<Move>) | undo(moves: Int) | unsolvable

// `distance` counts the moves from the position that the search set out from.
type Visit { position: Position, reached_by: (Int, Move)? = none, distance: Int = 0 }

// The search runs a little at a time, so that the page can keep drawing. Every move has been tried
// from the visits before `next`.
pub type Search {
  pub readonly game: Game,
  visits: List<Visit>,
  seen: Set<Position>,
  next: Int = 0,
  undone: Int = 0,
}
  claim 0 <= @next <= @visits.size and 0 <= @undone <= @game.past.size
  claim are_linked(@game.level, @visits, position_before(@game, @undone))
  claim every position in @seen { is_reached(@visits, position) }
  claim are_expanded(@game.level, @visits, @next)
  claim is_reached_in(@visits, position_before(@game, @undone), 0)
  claim if @undone == 0 { is_nearest_first(@game.level, @visits, @next) }
  claim every moves in 0..@undone { is_lost(@game.level, position_before(@game, moves)) }

pub fn Search.new(take game: Game) -> Search {
  claim identical(result.game, old game)

  start = game.position
  Search { visits: [Visit { position: start }], seen: Set.of([start]), game }
}

// Looks at up to `budget` more positions, and returns none if that wasn't enough.
pub fn Search.advance(edit self, budget: Int) -> Advice? {
  claim identical(@game, old @game)
  claim if result is some(advice) { is_right(@game, advice) }

  for _ in 0..budget {
    if @next == @visits.size and not @step_back() { return :unsolvable }
    if @game.level.is_solved(@visits[@next].position) {
      route = @route_to(@next)
      proof if @undone == 0 { none_is_shorter(@game.level, @visits, @next, @game.position) }
      return if @undone > 0 { :undo(@undone) } else { :route(route) }
    }

    @expand()
  }

  none
}

fn Search.expand(edit self) {
  proved require @next < @visits.size and not @game.level.is_solved(@visits[@next].position)
  claim identical(@game, old @game)

  distance = @visits[@next].distance + 1
  spec first = @visits
  spec from = @visits[@next].position
  moves = every_move(@game.level)
  for at, move in moves {
    invariant extends(first, @visits, distance)
    invariant are_linked(@game.level, @visits, position_before(@game, @undone))
    invariant every position in @seen { is_reached(@visits, position) }
    invariant every tried in moves[..at] {
      if leads_to(@game.level, from, tried) is some(after) { is_reached(@visits, after) }
    }

    after = position_after(@game.level, @visits[@next].position, move) else continue
    if @seen.has(after) { continue }
    @seen.add(after)
    @visits.push(Visit { position: after, reached_by: (@next, move), distance })
  }

  @next += 1
}

// Goes on from one move earlier. All that's been seen is known to be lost, so it's not tried again.
fn Search.step_back(edit self) -> Bool {
  proved require @next == @visits.size
  claim identical(@game, old @game)
  claim if result { @next < @visits.size } else { is_right(@game, :unsolvable) }

  proof all_are_lost(@game.level, @visits)
  if @undone == @game.moves() { return false }
  @undone += 1
  earlier = @game.past[@game.moves() - @undone]
  @seen.add(earlier)
  @visits.push(Visit { position: earlier })
  true
}

fn Search.route_to(self, goal: Int) -> List<Move> {
  proved require 0 <= goal < @visits.size and @game.level.is_solved(@visits[goal].position)
  claim finishes(@game.level, position_before(@game, @undone), result)
  claim result.size == @visits[goal].distance

  var route = List<Move>(), index = goal
  while @visits[index].reached_by is some((earlier, move)) {
    invariant 0 <= index < @visits.size and finishes(@game.level, @visits[index].position, route)
    invariant @visits[index].distance + route.size == @visits[goal].distance

    route.insert(0, move)
    index = earlier
  }

  route
}

fn position_after(level: Level, position: Position, move: Move) -> Position? {
  :done(after, _) = attempt(level, position, move) else return none
  after
}

pub fn every_move(level: Level) -> List<Move> {
  claim every move: Move { result.has(move) == is_offered(level, move) }

  motions.map(motion => Move.carry(motion)) + level.street.cab.doors.map(door => Move.swing(door))
}

pub fn advise(game: Game) -> Advice {
  claim is_right(game, result)

  var search = Search(game)
  loop {
    if search.advance(1000) is some(advice) { return advice }
  }
}

// The rest of this file says what it is for advice to be right.

pub spec fn is_right(game: Game, advice: Advice) -> Bool {
  level = game.level
  match advice {
    // The route finishes the gig, and no shorter one does.
    :route(route) => finishes(level, game.position, route) and every other: List<Move> {
      if finishes(level, game.position, other) { route.size <= other.size }
    }

    // There's a way to finish after undoing that many moves, and none after undoing fewer.
    :undo(moves) => 0 < moves <= game.past.size
      and not is_lost(level, position_before(game, moves))
      and every fewer in 0..moves { is_lost(level, position_before(game, fewer)) }

    :unsolvable => every moves in 0..=game.past.size {
      is_lost(level, position_before(game, moves))
    }
  }
}

// The level can be finished in this many moves, and in no fewer.
pub spec fn is_par(level: Level, par: Int) -> Bool {
  (any route: List<Move> { finishes(level, level.start(), route) and route.size == par })
    and every route: List<Move> {
      if finishes(level, level.start(), route) { par <= route.size }
    }
}

pub spec fn is_lost(level: Level, position: Position) -> Bool {
  every route: List<Move> { not finishes(level, position, route) }
}

// Each of the moves is made, and then the cab leaves.
spec fn finishes(level: Level, position: Position, route: [Move]) -> Bool {
  if route.is_empty() { return level.is_solved(position) }
  leads_to(level, position, route[0]) is some(after) and finishes(level, after, route[1..])
}

spec fn leads_to(level: Level, position: Position, move: Move) -> Position? {
  opaque

  if is_offered(level, move) { position_after(level, position, move) } else { none }
}

// The player can make any motion, and swing any of this cab's doors.
spec fn is_offered(level: Level, move: Move) -> Bool {
  if move is :swing(door) { level.street.cab.doors.has(door) }
}

spec fn position_before(game: Game, moves: Int) -> Position {
  require 0 <= moves <= game.past.size

  if moves == 0 { game.position } else { game.past[game.past.size - moves] }
}
