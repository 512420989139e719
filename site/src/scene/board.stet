// The whole scene, from the road up.
import ../rules/street { Street }
import ../session
import ./carried { CarriedBass }
import ./chain { Chain }
import ./crowd { Crowd, Ranking }
import ./curb { Curb }
import ./doors { DoorLeaf }
import ./figures { Bassist }
import ./geometry { frame }
import ./taxi { Taxi, nose }

pub view Board() {
  live street = session.game.level.street
  live area = frame(@street.area)

  <Backdrop
    street={@street}
    class.leaving={session.game.is_won()}
    aria-label="The cab and the bass, seen from above"
  >
    <g class="ride">
      <Taxi street={@street} folded={session.game.position.folded}/>
      <Doors/>
      <Crowd/>
      <CarriedBass/>
    </g>
    if session.shown is some(trial) {
      <Chain trial={trial} is_preview={session.preview is not none} key={session.revision}/>
    }
    if session.singled_out is some(index) and not session.game.is_won() {
      <Ranking rider={session.game.level.riders[index]}/>
    }
    if session.game.is_won() {
      <g transform="translate({@area.x} {@area.bottom() - 150.0})">
        <g class="runner"><Bassist/></g>
      </g>
    }
  </Backdrop>
}

// The street, for a cab and all that's in it to be drawn on.
pub view Backdrop(street: Street, children: view(), ...svg) {
  live area = frame(street.area)

  // Where the play area ends at the hood, the view goes on to a little past the bumper.
  live width = max(@area.right(), nose(street.cab) + 10.0) - @area.x

  <svg
    class="board"
    viewBox="{@area.x} {@area.y - 24.0} {@width} {@area.height + 32.0}"
    role="img"
    ...
  >
    <Curb street={street}/>
    // pointer.stet measures this.
    <rect
      id="play-area"
      x={@area.x}
      y={@area.y}
      width={@area.width}
      height={@area.height}
      fill="none"
    />
    children()
  </svg>
}

view Doors() {
  live street = session.game.level.street

  for door in @street.cab.doors {
    <DoorLeaf
      role="presentation"
      door={door}
      street={@street}
      is_open={session.game.position.open.has(door)}
      on.click={session.play(:swing(door))}
      on.pointerenter={session.consider(:swing(door))}
      on.pointerleave={session.consider(none)}
    />
  }
}
