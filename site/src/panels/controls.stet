// The buttons that move the bass and swing the doors.
import icons { Icon }
import ../rules/moves { Move }
import ../session

pub view Controls() {
  <section class="controls" aria-label="Moves">
    <div class="pad">
      <MoveButton
        move={:carry(:pivot(:counterclockwise))}
        aria-label="Pivot counterclockwise"
        class="pivot"
      >
        <Icon name={icons.rotate_ccw}/>
      </MoveButton>
      <MoveButton move={:carry(:slide(:north))} aria-label="Slide up">
        <Icon name={icons.arrow_up}/>
      </MoveButton>
      <MoveButton move={:carry(:pivot(:clockwise))} aria-label="Pivot clockwise" class="pivot">
        <Icon name={icons.rotate_cw}/>
      </MoveButton>
      <MoveButton move={:carry(:slide(:west))} aria-label="Slide left">
        <Icon name={icons.arrow_left}/>
      </MoveButton>
      <MoveButton move={:carry(:slide(:south))} aria-label="Slide down">
        <Icon name={icons.arrow_down}/>
      </MoveButton>
      <MoveButton move={:carry(:slide(:east))} aria-label="Slide right">
        <Icon name={icons.arrow_right}/>
      </MoveButton>
    </div>
    <div class="doors">
      for door in session.game.level.street.cab.doors {
        is_open = session.game.position.open.has(door)
        <MoveButton move={:swing(door)} class.shut={not is_open}>
          if is_open { "Shut {door.name}" } else { "Open {door.name}" }
        </MoveButton>
      }
    </div>
    <div class="tools">
      <button class="ghost" disabled={not session.can_undo} on.click={session.undo()}>
        <Icon name={icons.undo_2}/>"Undo"
      </button>
      <button class="ghost" disabled={session.game.moves() == 0} on.click={session.restart()}>
        <Icon name={icons.skip_back}/>"Restart"
      </button>
      <button class="ghost" disabled={session.game.is_won()} on.click={session.seek_advice()}>
        <Icon name={icons.lightbulb}/>"Hint"
      </button>
    </div>
  </section>
}

view MoveButton(move: Move, children: view(), ...button) {
  <button
    disabled={session.game.is_won()}
    class.hinted={session.hinted == move}
    on.click={session.play(move)}
    on.pointerenter={session.consider(move)}
    on.pointerleave={session.consider(none)}
    on.focus={session.consider(move)}
    on.blur={session.consider(none)}
    ...
  >
    children()
  </button>
}
