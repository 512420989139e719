// Turns a drag into a motion. Dragging the neck sideways pivots the bass, and any other drag slides
// it.
import ../rules/bass { Bass, Motion }
import ../rules/grid { Side }
import ./geometry { Point, center, square }

// A drag has to go this far before its direction can be trusted.
const slack = 12.0

// Close to the middle, the smallest slip would spin the bass right round.
const hub = square / 3.0

// Each point is measured from the middle of the bass. A slide holds the one that was grabbed. A
// pivot holds the latest, and how many degrees clockwise of the bass the hand has got. That's added
// up as the hand goes, since a point alone can't say which way round it came.
pub type Grip = undecided(Point) | sliding(Point) | pivoting(latest: Point, lead: F64)

// An `amount` of 1 is the whole motion.
pub data Pull { motion: Motion, amount: F64 }

pub fn Grip.new(bass: Bass, pointer: Point) -> Grip {
  :undecided(pointer.minus(center(bass.middle)))
}

// The grip once the pointer has moved.
pub fn Grip.moved_to(self, bass: Bass, pointer: Point) -> Grip {
  at = pointer.minus(center(bass.middle))
  match self {
    :undecided(grabbed) if at.minus(grabbed).length() >= slack => {
      moved = at.minus(grabbed)
      is_by_neck = reach(grabbed, bass.heading) > square / 2.0
      is_sideways = reach(moved, bass.heading.clockwise).abs() > reach(moved, bass.heading).abs()
      if is_by_neck and is_sideways {
        :pivoting(at, degrees_between(grabbed, at))
      } else {
        :sliding(grabbed)
      }
    }
    :pivoting(latest, lead) if at.length() >= hub =>
      :pivoting(at, lead + degrees_between(latest, at))
    else => self
  }
}

// The grip once the bass has followed it.
pub fn Grip.after(self, motion: Motion) -> Grip {
  :pivoting(latest, lead) = self else return self
  :pivoting(latest, if motion == :pivot(:clockwise) { lead - 90.0 } else { lead + 90.0 })
}

pub fn Grip.pull(self, bass: Bass, pointer: Point) -> Pull? {
  at = pointer.minus(center(bass.middle))
  match self {
    :undecided(_) => none
    :sliding(grabbed) => {
      moved = at.minus(grabbed)
      side = try Side.all.max_by(side => reach(moved, side))
      Pull { motion: :slide(side), amount: reach(moved, side) / square }
    }
    :pivoting(_, _) if at.length() < hub => none
    :pivoting(_, lead) => Pull {
      motion: :pivot(if lead > 0.0 { :clockwise } else { :counterclockwise }),
      amount: lead.abs() / 90.0,
    }
  }
}

// How far a point lies toward one side.
fn reach(point: Point, side: Side) -> F64 { point.x * F64(side.dx) + point.y * F64(side.dy) }

// How far clockwise of one point another lies, from -180 to 180.
fn degrees_between(from: Point, to: Point) -> F64 {
  (from.x * to.y - from.y * to.x).atan2(from.x * to.x + from.y * to.y).to_degrees()
}
