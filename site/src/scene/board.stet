// The whole scene, from the road up.
import ../session
import ./carried { CarriedBass }
import ./chain { Chain }
import ./crowd { Crowd, Ranking }
import ./curb { Curb }
import ./geometry { frame }
import ./taxi { DoorLeaf, Taxi }

pub view Board() {
  live street = session.game.level.street
  live position = session.game.position
  live area = frame(@street.area)

  <svg
    class="board"
    viewBox="{@area.x} {@area.y - 24.0} {@area.width} {@area.height + 32.0}"
    role="img"
    aria-label="The cab and the bass, seen from above"
  >
    <Curb street={@street}/>
    <rect
      id="play-area"
      x={@area.x}
      y={@area.y}
      width={@area.width}
      height={@area.height}
      fill="none"
    />
    <Taxi street={@street} folded={@position.folded}/>
    for door in @street.cab.doors {
      <DoorLeaf
        door={door}
        street={@street}
        is_open={@position.open.has(door)}
        data-door={door.name}
        on.click={session.play(:swing(door))}
        on.pointerenter={session.consider(:swing(door))}
        on.pointerleave={session.consider(none)}
      />
    }
    <Crowd/>
    <CarriedBass/>
    if session.shown is some(trial) {
      <Chain trial={trial} is_preview={session.preview is not none} key={session.tries}/>
    }
    if session.singled_out is some(index) { <Ranking rider={session.game.level.riders[index]}/> }
  </svg>
}
