// Arrows for who goes where in a move, and a ghost of the bass where it would end up.
import ../rules/bass { Bass }
import ../rules/cast { Who }
import ../rules/moves { Trial }
import ../rules/shuffle { after_hops }
import ../session
import ./geometry { Point, bearing, center, locate }
import ./instrument { Silhouette }

pub view Chain(trial: Trial, is_preview: Bool) {
  riders = session.game.level.riders
  before = trial.before.places
  after = after_hops(before, trial.hops())

  <g
    class="chain"
    class.refused={not trial.is_done()}
    class.past={trial.is_done() and not is_preview}
  >
    if trial.move is :carry(motion) and (is_preview or not trial.is_done()) {
      <Ghost bass={trial.before.bass.after(motion)}/>
    }
    for hop in trial.hops() {
      <Arrow
        who={riders[hop.rider].who}
        from={locate(before[hop.rider], riders, before)}
        to={locate(hop.to, riders, after)}
      />
    }
    if trial.stuck_rider() is some(rider) { <Protest at={locate(before[rider], riders, before)}/> }
  </g>
}

view Ghost(bass: Bass) {
  at = center(bass.middle)

  <g class="ghost" transform="translate({at.x} {at.y}) rotate({bearing(bass.heading)})">
    <Silhouette/>
  </g>
}

// An arrow bows to its left, so that two riders who swap don't share a line.
view Arrow(who: Who, from: Point, to: Point) {
  (dx, dy) = (to.x - from.x, to.y - from.y)
  length = dx.hypot(dy)
  shaft = "M12-6Q{length / 2.0} -34 {length - 26.0} -12"

  <g
    class="arrow who-{who.name}"
    transform="translate({from.x} {from.y}) rotate({dy.atan2(dx).to_degrees()})"
  >
    <path class="casing" d={shaft}/>
    <path class="head" d="M-4-12 18 0-4 12z" transform="translate({length - 26.0} -12) rotate(24)"/>
    <path class="shaft" d={shaft}/>
  </g>
}

view Protest(at: Point) {
  <g class="protest" transform="translate({at.x} {at.y - 64.0})">
    <path d="M-66-17h132a12 12 0 0 1 12 12v10a12 12 0 0 1-12 12h-56l-10 13-10-13h-56a12 12 0 0 1-12-12v-10a12 12 0 0 1 12-12z"/>
    <text>"Nowhere to go!"</text>
  </g>
}
