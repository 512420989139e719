// Gives one of a draft's riders another start, in trade with whoever has it.
import ../rules/cast { Place, Rider, Who }
import ./flaws { has_legal_start, is_legal }
import ./puzzle { Puzzle }

// `partner` is the position in the list of whoever took the mover's old start. A refusal says who
// would have ended up where they can't start.
pub type Reseating = moved(Puzzle, partner: Int?) | already_there | refused(Who, Place)

pub fn reseat(puzzle: Puzzle, mover: Int, to: Place) -> Reseating {
  require 0 <= mover < puzzle.riders.size
  spec riders = puzzle.riders
  spec cab = puzzle.model.cab()

  // Nobody is lost or doubled, and nothing changes but where riders start.
  claim if result is :moved(after, _) {
    after == Puzzle { ..puzzle, riders: after.riders }
      and after.riders.size == riders.size
      and every at, rider in after.riders { rider == Rider { ..riders[at], start: rider.start } }
  }

  // The mover goes where they were sent, whoever was there takes their place, and the rest stay.
  claim if result is :moved(after, partner) {
    after.riders[mover].start == to
      and (every at, rider in riders { at == mover or partner == at or after.riders[at] == rider })
      and match partner {
        some(at) => riders[at].start == to and after.riders[at].start == riders[mover].start
        none => every rider in riders { rider.start != to }
      }
  }

  // No move gives a good draft a flaw, such as two in a seat or a person on the floor.
  claim if result is :moved(after, _) and is_legal(puzzle) { is_legal(after) }

  // Every other move is made.
  claim (result is :already_there) == (riders[mover].start == to)
  claim if result is :refused(_, _) {
    not has_legal_start(cab, Rider { ..riders[mover], start: to }) or any other in riders {
      other.start == to and not has_legal_start(cab, Rider { ..other, start: riders[mover].start })
    }
  }

  (who, from) = (puzzle.riders[mover].who, puzzle.riders[mover].start)
  if to == from { return :already_there }
  if not puzzle.model.starts(who).has(to) { return :refused(who, to) }

  var moved = puzzle
  moved.riders[mover].start = to
  occupant = puzzle.riders.find_where(rider => rider.start == to) else return :moved(moved, none)
  displaced = puzzle.riders[occupant].who
  if not puzzle.model.starts(displaced).has(from) { return :refused(displaced, from) }
  moved.riders[occupant].start = from
  :moved(moved, occupant)
}
