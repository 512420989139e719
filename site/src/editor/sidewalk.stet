// The buttons that place the bass and the street furniture.
import icons { Icon }
import ../booking/puzzle { Puzzle }
import ../draft
import ../rules/bass { Turn }
import ../rules/grid { Side }
import ../words { capitalized, direction }

pub view Sidewalk(puzzle: Puzzle) {
  live fixture = puzzle.furniture.fixture.label

  <div class="sidewalk">
    <fieldset>
      <legend>"Bass"</legend>
      <div class="pad">
        <Arrows thing="bass" on.move={draft.place_bass(puzzle.bass.after(:slide(value)))}/>
        for turn in Turn.all {
          <button
            class="icon {turn.name}"
            aria-label="Turn the bass {turn.name}"
            on.click={draft.place_bass(puzzle.bass.after(:pivot(turn)))}
          >
            <Icon name={if turn is :clockwise { icons.rotate_cw } else { icons.rotate_ccw }}/>
          </button>
        }
      </div>
    </fieldset>
    <fieldset>
      <legend>{capitalized(@fixture)}</legend>
      <div class="pad">
        <Arrows
          thing={@fixture}
          on.move={draft.place_furniture(puzzle.furniture.cell.toward(value))}
        />
      </div>
    </fieldset>
  </div>
}

view Arrows(thing: Str, on.move: Side) {
  for side in Side.all {
    <button
      class="icon {side.name}"
      aria-label="Move the {thing} {direction(side)}"
      on.click={on.move(side)}
    >
      <Icon
        name={match side {
          :north => icons.arrow_up
          :east => icons.arrow_right
          :south => icons.arrow_down
          :west => icons.arrow_left
        }}
      />
    </button>
  }
}
