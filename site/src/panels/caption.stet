// The line under the stage, which says what a move did or would do.
import ../session
import ../words { advice_text, narrate, undo_offer }

pub view Caption() {
  <p class="caption" class.refused={session.shown?.is_done() == false} role="status">
    if session.seek_advice.running {
      <span class="idle">"Thinking…"</span>
    } else if session.shows_advice and session.advice is some(advice) {
      <b class="hint">"Hint"</b>
      <span>{advice_text(advice, session.game.position)}</span>
      if advice is :undo(moves) {
        <button class="small primary" on.click={session.undo(moves: moves)}>
          "Undo {moves.with_noun("move", "moves")}"
        </button>
      }
    } else if session.shown is some(trial) {
      if session.preview is not none {
        <b>"Preview"</b>
      } else if not trial.is_done() {
        <b>"Canceled"</b>
      }
      <span>
        {narrate(session.game.level, trial)}
        if session.preview is none and session.cleared is some(run) { " {undo_offer(run.moves())}" }
      </span>
    } else if session.cleared is some(run) {
      <span>"Back to the start. {undo_offer(run.moves())}"</span>
    } else {
      <span class="idle">
        "Drag the bass to slide it, or swing its neck to pivot. Get it in, and shut every door."
      </span>
    }
  </p>
}
