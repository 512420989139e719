// A draft's start, drawn as it will be played.
import ../booking/puzzle { Puzzle }
import ../draft
import ../rules/bass { Bass }
import ../rules/cast { Who }
import ../rules/grid { Cell }
import ../rules/street { Street }
import ../scene/board { Backdrop }
import ../scene/crowd { StartingCrowd }
import ../scene/doors { DoorLeaf }
import ../scene/geometry { Point, bearing, cell_nearest, center, square }
import ../scene/instrument { Body, Neck }
import ../scene/pointer { pointer_at }
import ../scene/taxi { Taxi }
import ./seating { Seating }

pub view Picture(puzzle: Puzzle) {
  var lifted: Who? = none
  live street = puzzle.street()
  live bass = center(puzzle.bass.middle)
  live furniture = center(puzzle.furniture.cell)

  <Backdrop street={@street} aria-label="The start of this gig, seen from above">
    <g class="scenery" key={puzzle.model}>
      <Taxi street={@street} folded={[]}/>
      for door in @street.cab.doors {
        <DoorLeaf door={door} street={@street} is_open={true}/>
      }
      <StartingCrowd
        cab={@street.cab}
        riders={puzzle.riders.filter(rider => rider.who != @lifted)}
      />
    </g>
    <g
      class="bass"
      transform="translate({@bass.x} {@bass.y}) rotate({bearing(puzzle.bass.heading)})"
    >
      <g class="wood"><Body/><Neck/></g>
      <Handle
        street={@street}
        cell={puzzle.bass.middle}
        squares={3}
        on.move={draft.place_bass(Bass { ..puzzle.bass, middle: value })}
      />
    </g>
    <g class="fixture" transform="translate({@furniture.x} {@furniture.y})">
      <Handle
        street={@street}
        cell={puzzle.furniture.cell}
        squares={1}
        on.move={draft.place_furniture(value)}
      />
    </g>
    <Seating puzzle={puzzle} lifted={edit @lifted}/>
  </Backdrop>
}

// `offset` is how far from the middle it was grabbed.
data Hold { pointer: Int, offset: Point }

// What a thing is dragged by. It's this many squares long, and its middle is on `cell`.
view Handle(street: Street, cell: Cell, squares: Int, on.move: Cell) {
  var hold: Hold? = none
  live length = F64(squares) * square

  fn grab(event: PointerEvent) {
    if event.button != 0 { return }
    pointer = pointer_at(event, street) else return
    @hold = Hold { pointer: event.id, offset: pointer.minus(center(cell)) }
  }

  fn drag(event: PointerEvent) {
    held = @hold else return
    if held.pointer != event.id { return }
    at = (pointer_at(event, street) else return).minus(held.offset)
    target = cell_nearest(at, street.area)
    if target != cell { on.move(target) }
  }

  <rect
    class="handle"
    class.held={@hold is not none}
    x={-square / 2.0}
    y={-@length / 2.0}
    width={square}
    height={@length}
    on.pointerdown={grab(event)}
    on.pointermove={drag(event)}
    on.pointerup={@hold = none}
    on.pointercancel={@hold = none}
  />
}
