// A draft's start, drawn as it will be played.
import ../booking/puzzle { Puzzle }
import ../scene/board { Backdrop }
import ../scene/crowd { StartingCrowd }
import ../scene/doors { DoorLeaf }
import ../scene/geometry { bearing, center }
import ../scene/instrument { Body, Neck }
import ../scene/taxi { Taxi }

pub view Picture(puzzle: Puzzle) {
  live street = puzzle.street()
  live bass = center(puzzle.bass.middle)

  <Backdrop street={@street} aria-label="The start of this gig, seen from above">
    <g class="scenery" key={puzzle.model}>
      <Taxi street={@street} folded={[]}/>
      for door in @street.cab.doors { <DoorLeaf door={door} street={@street} is_open={true}/> }
      <StartingCrowd cab={@street.cab} riders={puzzle.riders}/>
    </g>
    <g
      class="bass"
      transform="translate({@bass.x} {@bass.y}) rotate({bearing(puzzle.bass.heading)})"
    >
      <g class="wood"><Body/><Neck/></g>
    </g>
  </Backdrop>
}
