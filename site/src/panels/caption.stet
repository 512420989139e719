// The line under the stage, which says what a move did or would do.
import ../session
import ../words { narrate }

pub view Caption() {
  <p class="caption" class.refused={session.shown?.is_done() == false} role="status">
    if session.shown is some(trial) {
      if session.preview is not none {
        <b>"Preview"</b>
      } else if not trial.is_done() {
        <b>"Canceled"</b>
      }
      <span>{narrate(session.game.level, trial)}</span>
    } else {
      <span class="idle">
        "Drag the bass to slide it, or swing its neck to pivot. Get it in, and shut every door."
      </span>
    }
  </p>
}
