// Finds a shortest way to finish, by trying every move from every position, nearest first.
import ./bass { motions }
import ./game { Game }
import ./level { Level, Position }
import ./moves { Move, attempt }

// A full lap and a folded seat stay that way, so a game can be lost. `undo` then says how many
// moves to take back.
pub type Advice = route(List<Move>) | undo(moves: Int) | unsolvable

type Visit { position: Position, reached_by: (Int, Move)? = none }

// The search runs a little at a time, so that the page can keep drawing.
pub type Search {
  game: Game,
  visits: List<Visit>,
  seen: Set<Position>,
  next: Int = 0,
  undone: Int = 0,
}

pub fn Search.new(take game: Game) -> Search {
  start = game.position
  Search { visits: [Visit { position: start }], seen: Set.of([start]), game }
}

// Looks at up to `budget` more positions, and returns none if that wasn't enough.
pub fn Search.advance(edit self, budget: Int) -> Advice? {
  for _ in 0..budget {
    if @next == @visits.size and not @step_back() { return :unsolvable }
    if @game.level.is_solved(@visits[@next].position) {
      return if @undone > 0 { :undo(@undone) } else { :route(@route_to(@next)) }
    }

    @expand(@next)
    @next += 1
  }

  none
}

fn Search.expand(edit self, index: Int) {
  for move in every_move(@game.level) {
    :done(after, _) = attempt(@game.level, @visits[index].position, move) else continue
    if @seen.has(after) { continue }
    @seen.add(after)
    @visits.push(Visit { position: after, reached_by: (index, move) })
  }
}

// Goes on from one move earlier. All that's been seen is known to be lost, so it's not tried again.
fn Search.step_back(edit self) -> Bool {
  if @game.moves() == 0 { return false }
  @game.undo()
  @undone += 1
  @seen.add(@game.position)
  @visits.push(Visit { position: @game.position })
  true
}

fn Search.route_to(self, goal: Int) -> List<Move> {
  var route = List<Move>(), index = goal
  while @visits[index].reached_by is some((earlier, move)) {
    route.push(move)
    index = earlier
  }

  route.reversed()
}

pub fn every_move(level: Level) -> List<Move> {
  motions.map(motion => Move.carry(motion)) + level.street.cab.doors.map(door => Move.swing(door))
}

pub fn advise(game: Game) -> Advice {
  var search = Search(game)
  loop {
    if search.advance(1000) is some(advice) { return advice }
  }
}
