// Dragging a draft's riders to their starts. Nothing changes until the drop.
import extra/sortable/dragging
import ../booking/puzzle { Puzzle }
import ../booking/reseat { reseat }
import ../draft
import ../rules/cast { Who }
import ../rules/grid { Cell }
import ../scene/crowd { StartingRider }
import ../scene/geometry { Point, cell_at, center, locate, square }
import ../scene/pointer { in_drawing }

// `lifted` is whoever is being dragged, who is drawn here and not with the crowd.
pub view Seating(puzzle: Puzzle, edit lifted: Who?) {
  var pointer: Point? = none
  live target: Cell? = if @pointer is some(at) {
    cell_at(at, puzzle.model.cab().cabin)
  } else {
    none
  }

  live drag = dragging.drag<Who>(
    on.lift: lift(value),
    on.follow: follow(),
    on.drop: drop(),
    on.cancel: @lifted = none,
  )

  fn lift(who: Who) {
    @lifted = who
    follow()
  }

  fn follow() {
    @pointer = in_drawing(@drag.pointer.x, @drag.pointer.y, puzzle.street())
  }

  fn drop() {
    if @lifted is some(who) and @target is some(cell) { draft.drop_rider(who, :spot(cell)) }
    @lifted = none
  }

  fn call_off() {
    @drag.stop()
    @lifted = none
  }

  // A key or another finger may change the cab, or take the rider off.
  task interrupt {
    restart on puzzle

    call_off()
  }

  task hear_escape {
    run while @drag.is_pressed

    await Window.wait_for_key("Escape")
    call_off()
  }

  for rider in puzzle.riders {
    at = locate(rider.start, puzzle.riders, puzzle.riders.map(it => it.start))
    <rect
      class="grip"
      class.held={@lifted is not none}
      x={at.x - square / 2.0}
      y={at.y - square / 2.0}
      width={square}
      height={square}
      on.pointerdown={@drag.begin(rider.who, event.handle, on_handle: true)}
    />
  }
  for index, rider in puzzle.riders if rider.who == @lifted {
    at = @pointer else continue
    if @target is some(cell) and reseat(puzzle, index, :spot(cell)) is not :refused(_, _) {
      <rect
        class="landing"
        transform="translate({center(cell).x} {center(cell).y})"
        x="-50"
        y="-50"
        width="100"
        height="100"
        rx="14"
      />
    }
    <g class="lifted"><StartingRider cab={puzzle.model.cab()} rider={rider} at={at}/></g>
  }
}
