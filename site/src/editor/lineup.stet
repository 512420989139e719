// Who rides in a draft, in what order, where each starts and what they'd choose.
import icons { Icon }
import extra/sortable { Sortable }
import widgets/combobox { MultiSelect, Option }
import ../booking/changes { free_start }
import ../booking/puzzle { Puzzle, most_choices }
import ../booking/reseat { reseat }
import ../draft
import ../rules/cast { Place, Rider, Who }
import ../scene/figures { Portrait }
import ../words { choice_name, start_name }

pub view Lineup(puzzle: Puzzle) {
  <fieldset class="lineup" tabindex="-1">
    <legend>"Riders"</legend>
    <small class="muted">
      "Each has a start, and choices in order. The higher one moves first."
    </small>
    <Sortable
      items={puzzle.riders}
      id={rider => rider.who}
      name={rider => "{rider.who.label}"}
      label="Riders"
      by_handle_only={true}
      on.move={draft.reorder_riders(value)}
    >
      view row(rider) { <Row puzzle={puzzle} rider={rider} key={rider.who}/> }
    </Sortable>
    <div class="waiting-list">
      for who in Who.all if puzzle.riders.all(rider => rider.who != who) {
        <button
          class="small"
          disabled={free_start(puzzle, who) is none}
          on.click={
            draft.add_rider(who)
            Window.focus("choices-{who.name}")
          }
        >
          <Portrait who={who}/>"Add {who.label}"
        </button>
      }
    </div>
  </fieldset>
}

view Row(puzzle: Puzzle, rider: Rider) {
  <div class="entry who-{rider.who.name}">
    <Portrait who={rider.who}/>
    <b>{rider.who.label}</b>
    <Start puzzle={puzzle} rider={rider}/>
    <div class="choices"><Choices puzzle={puzzle} rider={rider}/></div>
    <button
      class="ghost icon"
      aria-label="Remove {rider.who.label}"
      on.click={draft.remove_rider(rider.who)}
    >
      <Icon name={icons.trash_2}/>
    </button>
  </div>
}

// The arrow keys and typing choose each option that they pass, which would shuffle everyone on the
// way. So each step of a walk is a move from where it began, until anything else changes the
// puzzle.
data Walk { began: Puzzle, revision: Int }

// A space opens the list, unless it comes this soon after a character of a name. The page isn't
// told which it did, so this is Chromium's own limit.
const typing_pause_ms = 1000.0

view Start(puzzle: Puzzle, rider: Rider) {
  var walk: Walk? = none
  var typed_at: F64? = none
  live origin: Puzzle = if @walk is some(it) and it.revision == draft.revision {
    it.began
  } else {
    puzzle
  }

  live starts = puzzle.model.starts(rider.who)
  live chosen = @starts.find(rider.start) else panic("a start that isn't offered")

  fn note_key(event: KeyEvent) {
    opens_list = match event.key {
      "Enter" | "F4" => true
      "ArrowUp" | "ArrowDown" => event.alt
      " " => not (@typed_at is some(time) and event.time_stamp - time <= typing_pause_ms)
      else => false
    }

    @walk = if opens_list { none } else { Walk { began: @origin, revision: draft.revision } }
    is_character = event.key.char_count() == 1 and not (event.ctrl or event.alt or event.meta)
    if is_character and not opens_list { @typed_at = event.time_stamp }
  }

  fn leave() {
    @walk = none
    @typed_at = none
  }

  fn choose(place: Place) {
    draft.set_puzzle(@origin, :changed)
    draft.move_rider(rider.who, place)
    if edit @walk is some(it) { it.revision = draft.revision }
  }

  <select
    aria-label="{rider.who.label}'s start"
    value={@chosen}
    on.change={choose(@starts[value])}
    on.keydown={note_key(event)}
    on.pointerdown={@walk = none}
    on.blur={leave()}
  >
    for index, place in @starts key index {
      is_refused = reseat(@origin, @origin.position_of(rider.who), place) is :refused(_, _)
      <option value="{index}" disabled={is_refused}>{start_name(puzzle.model.cab(), place)}</option>
    }
  </select>
}

view Choices(puzzle: Puzzle, rider: Rider) {
  var typed = ""
  live most = most_choices(rider.who)
  live is_full = rider.wishes.size == @most
  live offered = puzzle.choices(rider.who)
    .map(place => option_for(place))
    .filter(option => option.label.lower_ascii().starts_with(@typed.trim().lower_ascii()))

  fn option_for(place: Place) -> Option {
    name = choice_name(puzzle.model.cab(), place)
    Option { value: name, label: name }
  }

  fn choose(options: [Option]) {
    places = puzzle.choices(rider.who)
    wishes = options.filter_map(option => places.first_where(place => option_for(place) == option))
    draft.set_wishes(rider.who, wishes)
  }

  // The list is short, so `inputmode` keeps a phone's keyboard from covering it.
  <MultiSelect
    id="choices-{rider.who.name}"
    aria-label="{rider.who.label}'s choices"
    inputmode="none"
    placeholder={if @is_full { "" } else { "Add…" }}
    chosen={rider.wishes.map(place => option_for(place))}
    options={if @is_full { [] } else { @offered }}
    no_options={if @is_full { "{@most} choices is the most." } else { "There's nothing to add." }}
    on.search={@typed = value}
    on.change={choose(value)}
  />
}
