// The bass as the player handles it. It follows a drag, and a move is made each time that it has
// gone a whole square or a quarter turn. Letting go rounds to the nearer position.
import ../rules/cab { Door }
import ../session
import ./doors { door_at }
import ./geometry { Point, center, square, winding }
import ./grip { Grip, Pull }
import ./instrument { Body, Neck, Silhouette }
import ./pointer { pointer_at }

// These are parts of a whole motion.
const preview_from = 0.15
const commit_from = 0.5
const give = 0.1

// A hold lapses for good if the game is played by other means, such as Undo. `door` is one that
// shows where the press was, which swings if the press never becomes a drag.
data Hold { pointer: Int, grip: Grip, revision: Int, door: Door?, pull: Pull? = none }

pub view CarriedBass() {
  var hold: Hold? = none
  live held: Hold? = if @hold?.revision == session.revision { @hold } else { none }

  fn grab(event: PointerEvent, door: Door?) {
    if event.button != 0 or @held is not none or session.game.is_won() { return }
    @hold = Hold {
      pointer: event.id,
      grip: Grip(
        session.game.position.bass,
        pointer_at(event, session.game.level.street) else return,
      ),
      revision: session.revision,
      door,
    }
  }

  fn drag(event: PointerEvent) {
    current = @held else return
    if current.pointer != event.id { return }
    pointer = pointer_at(event, session.game.level.street) else return
    var grip = current.grip.moved_to(session.game.position.bass, pointer)
    pull = follow(edit grip, pointer)
    @hold = Hold { ..current, grip, revision: session.revision, pull }
    session.consider(
      if pull is some(next) and next.amount >= preview_from { :carry(next.motion) } else { none }
    )
  }

  fn let_go(event: PointerEvent, is_meant: Bool) {
    if @hold?.pointer != event.id { return }
    ended = copy @held
    @hold = none
    session.consider(none)
    if not is_meant { return }
    Hold { grip, door, pull, .. } = ended else return
    if grip is :undecided(_) and door is some(clicked) { session.play(:swing(clicked)) }
    if pull is some(last) and last.amount >= commit_from { session.play(:carry(last.motion)) }
  }

  live pose = leaning(@held?.pull)

  <g
    class="bass"
    class.held={@held is not none}
    style.transform="translate({@pose.0.x}px, {@pose.0.y}px) rotate({@pose.1}deg)"
    on.pointerup={let_go(event, true)}
    on.pointercancel={let_go(event, false)}
  >
    <g class="wood" class.rebuffed={session.latest?.is_done() == false} key={session.revision}>
      <Body/><Neck/>
    </g>
    <path
      class="swivel"
      class.invited={session.game.moves() == 0}
      d="M-20-126q-14 3-26 9m7-12-7 12 13 3M20-126q14 3 26 9m-7-12 7 12-13 3"
    />
    // A press lands on just one of these two. The bass is grabbed anywhere in its squares, but it
    // only hides a door with its own shape.
    <rect
      class="handle"
      x="-50"
      y="-150"
      width="100"
      height="300"
      on.pointerdown={grab(
        event,
        door_at(session.game.level.street.cab, event.client_x, event.client_y),
      )}
      on.pointermove={drag(event)}
    />
    <Silhouette class="shape" on.pointerdown={grab(event, none)} on.pointermove={drag(event)}/>
  </g>
}

// Makes each move that the pointer has gone all the way through, and returns the pull that's left.
fn follow(edit grip: Grip, pointer: Point) -> Pull? {
  loop {
    pull = try grip.pull(session.game.position.bass, pointer)
    if pull.amount < 1.0 or not is_allowed(pull) { return pull }
    session.play(:carry(pull.motion))
    grip = grip.after(pull.motion)
  }
}

fn is_allowed(pull: Pull) -> Bool {
  not session.game.is_won() and session.game.preview(:carry(pull.motion)) is :done(_, _)
}

// Where to draw the bass, and at what bearing. It only gives a little toward a move that's refused.
fn leaning(tug: Pull?) -> (Point, F64) {
  (at, degrees) = (center(session.game.position.bass.middle), winding(session.game))
  pull = tug else return (at, degrees)
  amount = min(pull.amount, if is_allowed(pull) { 1.0 } else { give })
  match pull.motion {
    :slide(side) => (
      Point { x: at.x + F64(side.dx) * amount * square, y: at.y + F64(side.dy) * amount * square },
      degrees,
    )
    :pivot(:clockwise) => (at, degrees + amount * 90.0)
    :pivot(:counterclockwise) => (at, degrees - amount * 90.0)
  }
}
