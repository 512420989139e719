// The pars that have been worked out since the page loaded.
import worker
import ./booking/par { Rating, rate }
import ./booking/puzzle { Puzzle }

var known = Map<Puzzle, Rating>()

// An answer is found only by its own puzzle, so it can't be shown for another.
pub fn rating_of(puzzle: Puzzle) -> Rating? { @known.get(puzzle) }

// A worker does the search, so that the page goes on. If there's none to be had, the page waits.
pub fn work_out(puzzle: Puzzle) -> Rating {
  if rating_of(puzzle) is some(rating) { return rating }
  found = (await worker.run(() => rate(puzzle))) else rate(puzzle)
  @known[puzzle] = found
  found
}
