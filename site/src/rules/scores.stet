// The player's best result in each gig.
import json { Json }

// `best` has the fewest moves for each gig that's been finished, by its id.
pub data Scores { best: Map<Text, Int> = Map() }
Scores is Json

pub fn Scores.record(edit self, id: Str, moves: Int) {
  // A worse try never replaces a better one, and no other gig's score is touched.
  claim @best.get(id) == min(moves, (old @best).get(id) else moves)
  claim every other, score in old @best { other == id or @best.get(other) == score }
  claim every other, _ in @best { other == id or (old @best).has(other) }

  if @best.get(id) is some(best) and best <= moves { return }
  @best[id] = moves
}

pub fn Scores.forget(edit self, id: Str) {
  // No other gig's score is touched.
  claim not @best.has(id)
  claim every other, score in old @best { other == id or @best.get(other) == score }
  claim every other, _ in @best { (old @best).has(other) }

  _ = @best.swap_remove(id)
}

// Par earns three stars, and up to half as many moves again earns two.
pub fn stars(moves: Int, par: Int) -> Int {
  claim if par >= 0 {
    1 <= result <= 3 and (result == 3) == (moves <= par) and (result >= 2) == (2 * moves <= 3 * par)
  }

  if moves <= par { return 3 }
  if moves <= par + par / 2 { 2 } else { 1 }
}

expect [6, 7, 9, 10].map(moves => stars(moves, 6)) == [3, 2, 2, 1]
