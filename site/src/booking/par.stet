// Works out a puzzle's par, which makes it a gig that can be played.
import ../gigs { Gig }
import ../rules/game { Game }
import ../rules/solver { advise, is_lost, is_par }
import ./flaws { is_legal, puzzle_flaws }
import ./link { id_for }
import ./puzzle { Puzzle }

// Only `rate` makes one of these, and a booked gig can't be played without one.
pub type Playable { pub readonly puzzle: Puzzle, pub readonly par: Int }
  claim is_legal(@puzzle) and is_par(@puzzle.level(), @par)

pub type Rating = playable(Playable) | unfinishable | flawed

// This can take many seconds, so a page runs it in a worker.
pub fn rate(puzzle: Puzzle) -> Rating {
  claim match result {
    :playable(playable) => playable.puzzle == puzzle
    :unfinishable => is_legal(puzzle) and is_lost(puzzle.level(), puzzle.level().start())
    :flawed => not is_legal(puzzle)
  }

  if not puzzle_flaws(puzzle).is_empty() { return :flawed }
  :route(route) = advise(Game(puzzle.level())) else return :unfinishable
  :playable(Playable { puzzle, par: route.size })
}

pub fn gig_of(title: Str, playable: Playable) -> Gig {
  claim result.level == playable.puzzle.level() and result.par == playable.par
  claim result.id() == id_for(playable.puzzle)

  Gig {
    title,
    tip: "To edit or share this gig, see the set list.",
    farewell: "Whoever booked this cab has some explaining to do.",
    par: playable.par,
    level: playable.puzzle.level(),
    booked_as: id_for(playable.puzzle),
  }
}
