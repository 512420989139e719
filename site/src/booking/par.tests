import random
import ../gigs { gigs }
import ../rules/model
import ./samples { any_puzzle, copy_of, side_door, spot }

fn par_of(puzzle: Puzzle) -> Int? {
  if rate(puzzle) is :playable(playable) { playable.par } else { none }
}

test "a copy of one of the twelve has that gig's par" {
  index = each(0..gigs.size)
  expect par_of(copy_of(index + 1).puzzle) == gigs[index].par
}

test "a puzzle has a par, or no finish, or a flaw" {
  var puzzle = side_door().puzzle
  expect par_of(puzzle) == 5
  puzzle.riders[0].wishes = [spot(0, 0)]
  expect rate(puzzle) == :unfinishable
  puzzle.riders[0].start = spot(2, 0)
  expect rate(puzzle) == :flawed
}

test "any puzzle's par is what the plain model finds, searching backward" {
  set_time_limit(120s)
  var rng = random.new(each(1, 2, 3, 4)), finishable = 0
  for _ in 0..12 {
    puzzle = any_puzzle(edit rng)
    fewest = model.moves_left(puzzle.level()).get(model.first_world(puzzle.level()))
    expect par_of(puzzle) == fewest
    if fewest is not none { finishable += 1 }
  }

  expect 0 < finishable < 12
}
