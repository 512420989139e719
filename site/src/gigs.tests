import random
import ./rules/game { Game }
import ./rules/solver { advise, every_move }

test "a gig can be finished in par, and in no fewer moves" {
  index = each(0..gigs.size)
  var game = Game(gigs[index].level)
  :route(route) = advise(game) else panic("there's no way to finish")
  expect route.size == gigs[index].par
  for move in route {
    expect not game.is_won()
    expect game.play(move) is :done(_, _)
  }

  expect game.is_won()
}

test "people want seats, and bags want the laps of people who are there" {
  for gig in gigs {
    cast = gig.level.riders.map(rider => rider.who)
    expect Set.of(cast).size == cast.size
    for rider in gig.level.riders {
      for wish in rider.wishes {
        expect match wish {
          :lap(owner) => rider.who.is_bag and cast.has(owner) and not owner.is_bag
          :spot(_) => not rider.who.is_bag
        }
      }
    }
  }
}

test "no two gigs share a title, under which their scores are saved" {
  expect Set.of(gigs.map(gig => gig.title)).size == gigs.size
}

test "once a game is lost, the advice is to undo just enough" {
  // In Giant Steps, wandering about soon folds a seat that's needed.
  level = gigs[8].level
  moves = every_move(level)
  var rng = random.new(1), lost_games = 0
  for _ in 0..4 {
    var game = Game(level)
    for _ in 0..3000 { _ = game.play(moves[rng.below(moves.size)]) }
    :undo(count) = advise(game) else continue
    lost_games += 1
    for _ in 1..count { game.undo() }
    expect advise(game) == :undo(1)
    game.undo()
    expect advise(game) is :route(_)
  }

  expect lost_games > 0
}
