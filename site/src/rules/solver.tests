import random
import ../gigs { gigs }
import ../helpers/playing { moves_of }
import ./model { World }

test "the model, searching backward, finds each gig's par" {
  gig = gigs[each(0..gigs.size)]
  expect model.moves_left(gig.level).get(model.first_world(gig.level)) == gig.par
}

// `history` has the model's world before each of the game's moves, and after the last.
fn check_advice(game: Game, history: [World], left: Map<World, Int>) {
  advice = advise(game)
  var world = history[history.size - 1]
  if not left.has(world) {
    expect advice == :undo(history.reversed().find_where(earlier => left.has(earlier)) else 0)
    return
  }

  :route(route) = advice else panic("a game that can be won was given up")
  expect route.size == left.get(world)
  for move in route {
    world = model.next_world(game.level, world, move) else panic("a hint's move was canceled")
  }

  expect model.is_finished(game.level, world)
}

test "as a player wanders, each hint is a shortest finish, or the fewest moves to undo" {
  set_time_limit(120s)
  index = each(0..gigs.size)
  level = gigs[index].level
  (left, moves) = (model.moves_left(level), model.all_moves(level))
  var rng = random.new(u64(index)), lost = 0
  for _ in 0..4 {
    var game = Game(level), history: List<World> = [model.first_world(level)]
    for turn in 1..=3000 {
      move = moves[rng.below(moves.size)]
      if game.play(move) is :done(after, _) { history.push(model.world_of(level, after)) }
      if turn is 10 | 30 | 100 | 300 | 1000 | 3000 {
        check_advice(game, history, left)
        if not left.has(history[history.size - 1]) { lost += 1 }
      }
    }
  }

  // Giant Steps is easily lost, so there both kinds of advice are tried.
  if index == 8 { expect 0 < lost < 24 }
}

test "a search gives the same advice however it's cut up" {
  level = gigs[8].level
  var game = Game(level)
  for move in moves_of(level, each("NW>", "N<WNNE1")) { expect game.play(move) is :done(_, _) }
  var search = Search(game), advice: Advice? = none
  while advice is none { advice = search.advance(1) }
  expect advice == advise(game)
}

test "a level that never had a finish is called unsolvable" {
  var level = gigs[0].level
  level.riders[0].wishes = []
  expect model.moves_left(level).is_empty()
  var game = Game(level)
  expect advise(game) == :unsolvable
  for move in moves_of(level, "E>") { expect game.play(move) is :done(_, _) }
  expect advise(game) == :unsolvable
}

test "a game that's won has no moves left" {
  var game = Game(gigs[0].level)
  for move in moves_of(gigs[0].level, "E>NNN1") { _ = game.play(move) }
  expect advise(game) == :route([])
}
