// The screen on which a gig is booked.
import ../booking/flaws { booking_flaws, puzzle_flaws }
import ../booking/puzzle { Booking, Model, Puzzle }
import ../draft { Draft }
import ../par_cache
import ../words { flaw_text, no_room_text, trade_text, window_name }
import ./lineup { Lineup }
import ./picture { Picture }
import ./sidewalk { Sidewalk }

pub view Editor(shown: Draft) {
  live puzzle = shown.booking.puzzle

  <div class="editor">
    <header>
      <h1 tabindex="-1" autofocus>
        if shown.replaces is none { "Book a gig" } else { "Edit a gig" }
      </h1>
      <Par puzzle={@puzzle}/>
      <button on.click={draft.close()}>"Cancel"</button>
      <button class="primary" disabled={draft.ready is none} on.click={draft.save()}>"Save"</button>
    </header>
    <div class="preview">
      <Picture puzzle={@puzzle}/>
      <Remarks shown={shown}/>
    </div>
    <main class="fields">
      <label>
        "Title"
        <input autocomplete="off" value={shown.booking.title} on.input={draft.set_title(value)}/>
      </label>
      <Cabs chosen={@puzzle.model}/>
      <Windows puzzle={@puzzle}/>
      <Sidewalk puzzle={@puzzle}/>
      <Lineup puzzle={@puzzle}/>
    </main>
  </div>
}

view Par(puzzle: Puzzle) {
  live rating = par_cache.rating_of(puzzle)

  <p class="par" class.found={@rating is some(:playable(_))} role="status">
    match @rating {
      some(:playable(playable)) => "Par {playable.par}"
      some(:unfinishable) => "Can't be finished"
      _ if puzzle_flaws(puzzle).is_empty() => "Working out the par…"
      else => "No par yet"
    }
  </p>
}

// Who just traded places, what's wrong with the draft, and what to know before saving it.
view Remarks(shown: Draft) {
  live puzzle = shown.booking.puzzle
  live flaws = booking_flaws(shown.booking).map(flaw => flaw_text(@puzzle.model.cab(), flaw))
  live warnings = warnings_for(shown)

  <p class="remarks" role="status">
    if draft.report.traded is some((mover, partner)) {
      <span>"{trade_text(mover, partner)} "</span>
    }
    for index, flaw in @flaws key index { <span class="flaw">"{flaw} "</span> }
    for warning in @warnings { <span class="warning">"{warning} "</span> }
    if draft.report.traded is none and @warnings.is_empty() and @flaws.is_empty() {
      <small class="muted">
        "Drag the riders, the bass or the {@puzzle.furniture.fixture.label} to place them."
      </small>
    }
  </p>
}

fn warnings_for(shown: Draft) -> List<Text> {
  var warnings = List<Text>()
  if not draft.report.left_out.is_empty() { warnings.push(no_room_text(draft.report.left_out)) }
  if draft.report.misplaced is some((who, place)) {
    warnings.push(flaw_text(shown.booking.puzzle.model.cab(), :wrong_start(who, place)))
  }

  if draft.is_unsaved {
    warnings.push("Storage is full, so a reload will lose these changes.")
  }

  if shown.starts_afresh() {
    warnings.push("Saving this starts the gig afresh, without its best score or its moves.")
  }

  warnings
}

// These are buttons, since the arrow keys would take a select through cabs that lose riders.
view Cabs(chosen: Model) {
  <fieldset>
    <legend>"Cab"</legend>
    <div class="cabs">
      for model in Model.all {
        <button aria-pressed={model == chosen} on.click={draft.change_cab(model)}>
          {model.label}
        </button>
      }
    </div>
  </fieldset>
}

view Windows(puzzle: Puzzle) {
  live windows = puzzle.model.windows()
  live chosen = @windows.find(puzzle.window) else panic("a window that isn't offered")

  <label>
    "Window"
    <select value={@chosen} on.change={draft.set_window(@windows[value])}>
      for index, window in @windows key index {
        <option value="{index}">{window_name(puzzle.model, window)}</option>
      }
    </select>
  </label>
}
