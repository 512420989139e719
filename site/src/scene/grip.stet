// Turns a drag into a motion. Dragging the neck sideways pivots the bass, and any other drag slides
// it.
import ../rules/bass { Bass, Motion }
import ../rules/grid { Side }
import ./geometry { Point, center, square }

// A drag has to go this far before its direction can be trusted.
const slack = 12.0

// Each case holds the point that was grabbed. It's measured from the middle of the bass, and for a
// pivot it's in degrees from the heading, so that it still holds once the bass has moved.
pub type Grip = undecided(Point) | sliding(Point) | pivoting(degrees: F64)

// An `amount` of 1 is the whole motion.
pub data Pull { motion: Motion, amount: F64 }

pub fn Grip.new(bass: Bass, pointer: Point) -> Grip {
  :undecided(pointer.minus(center(bass.middle)))
}

pub fn Grip.settled(self, bass: Bass, pointer: Point) -> Grip {
  :undecided(grabbed) = self else return self
  moved = pointer.minus(center(bass.middle)).minus(grabbed)
  if moved.length() < slack { return self }

  is_by_neck = reach(grabbed, bass.heading) > square / 2.0
  is_sideways = reach(moved, bass.heading.clockwise).abs() > reach(moved, bass.heading).abs()
  if is_by_neck and is_sideways {
    :pivoting(degrees_off(grabbed, bass.heading))
  } else {
    :sliding(grabbed)
  }
}

pub fn Grip.pull(self, bass: Bass, pointer: Point) -> Pull? {
  at = pointer.minus(center(bass.middle))
  match self {
    :undecided(_) => none
    :sliding(grabbed) => {
      moved = at.minus(grabbed)
      side = try Side.all.max_by(side => reach(moved, side))
      Pull { motion: :slide(side), amount: reach(moved, side) / square }
    }
    :pivoting(grabbed) => {
      // Close to the middle, the smallest slip would spin the bass right round.
      if at.length() < square / 3.0 { return none }
      degrees = degrees_off(at, bass.heading) - grabbed
      Pull {
        motion: :pivot(if degrees > 0.0 { :clockwise } else { :counterclockwise }),
        amount: degrees.abs() / 90.0,
      }
    }
  }
}

// How far a point lies toward one side.
fn reach(point: Point, side: Side) -> F64 { point.x * F64(side.dx) + point.y * F64(side.dy) }

// How far clockwise of a heading a point lies, from -180 to 180.
fn degrees_off(point: Point, heading: Side) -> F64 {
  reach(point, heading.clockwise).atan2(reach(point, heading)).to_degrees()
}
