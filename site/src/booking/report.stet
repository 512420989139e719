// What the editor has to tell of the player's latest actions, and how long each part is told.
import ../rules/cast { Place, Who }

// `traded` has the one who was moved first. `left_out` has whoever a new cab had no room for, and
// `misplaced` has who a refused move would have put where.
pub data Report {
  traded: (Who, Who)? = none,
  left_out: List<Who> = [],
  misplaced: (Who, Place)? = none,
}

// What came of an action. Only the first three change the draft. A rider who is dropped on their
// own square is `put_back`, and any other action that leaves the draft as it was is `unchanged`.
pub type Effect =
  | changed
  | traded(mover: Who, partner: Who)
  | left_out(List<Who>)
  | refused(Who, Place)
  | put_back
  | unchanged

pub fn Report.after(self, effect: Effect) -> Report {
  match effect {
    :changed => Report {}
    :traded(mover, partner) => Report { traded: (mover, partner) }
    :left_out(left_out) => Report { left_out }
    :refused(who, place) => Report { ..self, misplaced: (who, place) }
    :put_back => Report { ..self, misplaced: none }
    :unchanged => Report { traded: @traded }
  }
}
