import random
import ./rules/game { Game }
import ./rules/level { Position }
import ./rules/model
import ./rules/moves { attempt }
import ./rules/solver { advise, every_move }

test "a gig can be finished in par, and in no fewer moves" {
  index = each(0..gigs.size)
  var game = Game(gigs[index].level)
  :route(route) = advise(game) else panic("there's no way to finish")
  expect route.size == gigs[index].par
  for move in route {
    expect not game.is_won()
    expect game.play(move) is :done(_, _)
  }

  expect game.is_won()
}

test "people want seats, and bags want the laps of people who are there" {
  for gig in gigs {
    cast = gig.level.riders.map(rider => rider.who)
    expect Set.of(cast).size == cast.size
    cab = gig.level.street.cab
    for rider in gig.level.riders {
      expect rider.start is :spot(start) and cab.cabin.has(start)
      for wish in rider.wishes {
        expect match wish {
          :lap(owner) => rider.who.is_bag and cast.has(owner) and not owner.is_bag
          :spot(cell) =>
            not rider.who.is_bag and (cab.seat_at(cell) is not none or cell == cab.driver)
        }
      }
    }
  }
}

test "no two gigs share a title, under which their scores are saved" {
  expect Set.of(gigs.map(gig => gig.title)).size == gigs.size
}

test "once a game is lost, the advice is to undo just enough" {
  // In Giant Steps, wandering about soon folds a seat that's needed.
  level = gigs[8].level
  moves = every_move(level)
  var rng = random.new(1), lost_games = 0
  for _ in 0..4 {
    var game = Game(level)
    for _ in 0..3000 { _ = game.play(moves[rng.below(moves.size)]) }
    :undo(count) = advise(game) else continue
    lost_games += 1
    for _ in 1..count { game.undo() }
    expect advise(game) == :undo(1)
    game.undo()
    expect advise(game) is :route(_)
  }

  expect lost_games > 0
}

// Tries each move in both the game and the model, and returns the positions that they lead to.
fn compare_moves(level: Level, position: Position) -> List<Position> {
  world = model.world_of(level, position)
  expect level.is_solved(position) == model.is_finished(level, world)
  model.all_moves(level).filter_map(move => {
    after: Position? = if attempt(level, position, move) is :done(next, _) { next } else { none }
    expect after.map(next => model.world_of(level, next)) == model.next_world(level, world, move)
    after
  })
}

test "every move from every position of a gig does what the plain model says" {
  level = gigs[each(0..gigs.size)].level
  expect model.world_of(level, level.start()) == model.first_world(level)
  var positions = Set.of([level.start()]), next = 0
  while next < positions.size {
    positions.extend(compare_moves(level, positions.key_at(next)))
    next += 1
  }
}

// One of the gigs' cabs, with its window, the bass and the riders anywhere, and lists that may be
// empty or name a place twice. It may not be a level that could start.
fn scrambled(edit rng: random.Rng) -> Level {
  var street = gigs[rng.below(gigs.size)].level.street
  (columns, rows) = (street.cab.cabin.columns(), street.cab.cabin.rows())
  cells = List.filled_by(columns * rows, i => Cell { x: i % columns, y: i / columns })
  window = cells[rng.below(cells.size)].edge(Side.all[rng.below(4)])
  if street.cab.is_wall(window) { street.window = window }

  middle = Cell { x: rng.below(columns + 1) - 1, y: rng.below(rows + 2) }
  bass = Bass { middle, heading: Side.all[rng.below(4)] }
  var free = cells.filter(cell => cell != street.cab.driver and not bass.cells().has(cell))
  rng.shuffle(edit free)

  cast: List<Who> = [:snare, :cleo, :otis, :cake, :hazel, :dot, :cat, :nana]
  var riders = List<Rider>()
  for index, who in cast[..min(cast.size, free.size - rng.below(3))] {
    var wishes = List<Place>()
    for _ in 0..rng.below(6) {
      wishes.push(
        if who.is_bag { :lap(cast[1 + rng.below(2)]) } else { :spot(cells[rng.below(cells.size)]) }
      )
    }

    riders.push(Rider { who, start: :spot(free[index]), wishes })
  }

  Level { street, bass, riders }
}

test "the moves agree with the model in scrambled cabs too" (seed: u32) {
  var rng = random.new(seed), tried = 0
  while tried < 10 {
    level = scrambled(edit rng)
    var position = level.start()
    if not level.allows(position) { continue }
    tried += 1
    for _ in 0..5 {
      choices = compare_moves(level, position)
      if not choices.is_empty() { position = choices[rng.below(choices.size)] }
    }
  }
}
