// Who rides in a draft, in what order, where each starts and what they'd choose.
import icons { Icon }
import extra/sortable { Sortable }
import widgets/combobox { MultiSelect, Option }
import ../booking/changes { free_start }
import ../booking/puzzle { Puzzle, most_choices }
import ../booking/reseat { reseat }
import ../draft
import ../rules/cast { Place, Rider, Who }
import ../scene/figures { Portrait }
import ../words { choice_name, start_name }
import ./select_keys { SelectKeys }

pub view Lineup(puzzle: Puzzle) {
  <fieldset class="lineup" tabindex="-1">
    <legend>"Riders"</legend>
    <small class="muted">
      "Each has a start, and choices in order. The higher one moves first."
    </small>
    <Sortable
      items={puzzle.riders}
      id={rider => rider.who}
      name={rider => "{rider.who.label}"}
      label="Riders"
      by_handle_only={true}
      on.move={draft.reorder_riders(value)}
    >
      view row(rider) { <Row puzzle={puzzle} rider={rider} key={rider.who}/> }
    </Sortable>
    <div class="waiting-list">
      for who in Who.all if puzzle.riders.all(rider => rider.who != who) {
        <button
          class="small"
          disabled={free_start(puzzle, who) is none}
          on.click={
            draft.add_rider(who)
            Window.focus("choices-{who.name}")
          }
        >
          <Portrait who={who}/>"Add {who.label}"
        </button>
      }
    </div>
  </fieldset>
}

view Row(puzzle: Puzzle, rider: Rider) {
  <div class="entry who-{rider.who.name}">
    <Portrait who={rider.who}/>
    <b>{rider.who.label}</b>
    <Start puzzle={puzzle} rider={rider}/>
    <div class="choices"><Choices puzzle={puzzle} rider={rider}/></div>
    <button
      class="ghost icon"
      aria-label="Remove {rider.who.label}"
      on.click={draft.remove_rider(rider.who)}
    >
      <Icon name={icons.trash_2}/>
    </button>
  </div>
}

// The keys walk through the starts while the list is shut. Opening it or leaving settles the walk.
view Start(puzzle: Puzzle, rider: Rider) {
  var keys = SelectKeys()
  live origin: Puzzle = draft.before_walk(rider.who) else puzzle
  live starts = puzzle.model.starts(rider.who)
  live chosen = @starts.find(rider.start) else panic("a start that isn't offered")

  fn press(event: KeyEvent) {
    match @keys.press(event) {
      :opens_list => draft.settle_walk(rider.who)
      :stays_shut => draft.begin_walk(rider.who)
    }
  }

  fn leave() {
    draft.settle_walk(rider.who)
    @keys = SelectKeys()
  }

  <select
    aria-label="{rider.who.label}'s start"
    value={@chosen}
    on.change={draft.choose_start(rider.who, @starts[value])}
    on.keydown={press(event)}
    on.pointerdown={draft.settle_walk(rider.who)}
    on.blur={leave()}
  >
    for index, place in @starts key index {
      is_refused = reseat(@origin, @origin.position_of(rider.who), place) is :refused(_, _)
      <option value="{index}" disabled={is_refused}>{start_name(puzzle.model.cab(), place)}</option>
    }
  </select>
}

view Choices(puzzle: Puzzle, rider: Rider) {
  var typed = ""
  live most = most_choices(rider.who)
  live is_full = rider.wishes.size == @most
  live offered = puzzle.choices(rider.who)
    .map(place => option_for(place))
    .filter(option => option.label.lower_ascii().starts_with(@typed.trim().lower_ascii()))

  fn option_for(place: Place) -> Option {
    name = choice_name(puzzle.model.cab(), place)
    Option { value: name, label: name }
  }

  fn choose(options: [Option]) {
    places = puzzle.choices(rider.who)
    wishes = options.filter_map(option => places.first_where(place => option_for(place) == option))
    draft.set_wishes(rider.who, wishes)
  }

  // The list is short, so `inputmode` keeps a phone's keyboard from covering it.
  <MultiSelect
    id="choices-{rider.who.name}"
    aria-label="{rider.who.label}'s choices"
    inputmode="none"
    placeholder={if @is_full { "" } else { "Add…" }}
    chosen={rider.wishes.map(place => option_for(place))}
    options={if @is_full { [] } else { @offered }}
    no_options={if @is_full { "{@most} choices is the most." } else { "There's nothing to add." }}
    on.search={@typed = value}
    on.change={choose(value)}
  />
}
