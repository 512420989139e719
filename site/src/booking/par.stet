// Works out a puzzle's par.
import ../rules/game { Game }
import ../rules/solver { advise, is_lost, is_par }
import ./flaws { is_legal, puzzle_flaws }
import ./puzzle { Puzzle }

// Only `rate` makes one of these, and a booked gig can't be played without one.
pub type Playable { pub readonly puzzle: Puzzle, pub readonly par: Int }
  claim is_legal(@puzzle) and is_par(@puzzle.level(), @par)

pub type Rating = playable(Playable) | unfinishable | flawed

// This can take many seconds, so a page runs it in a worker.
pub fn rate(puzzle: Puzzle) -> Rating {
  claim match result {
    :playable(playable) => playable.puzzle == puzzle
    :unfinishable => is_legal(puzzle) and is_lost(puzzle.level(), puzzle.level().start())
    :flawed => not is_legal(puzzle)
  }

  if not puzzle_flaws(puzzle).is_empty() { return :flawed }
  :route(route) = advise(Game(puzzle.level())) else return :unfinishable
  :playable(Playable { puzzle, par: route.size })
}
