// The cab, with its roof off.
import ../rules/cab { Cab, Door, Seat }
import ../rules/grid { Cell }
import ../rules/street { Street }
import ./geometry { Frame, bearing, center, frame, midpoint }

const wall = 18.0

pub view Taxi(street: Street, folded: [Cell]) {
  cab = street.cab
  cabin = frame(cab.cabin)

  <Bodywork cabin={cabin} has_trunk={cab.has_trunk}/>
  <rect class="floor" x={cabin.x} y={cabin.y} width={cabin.width} height={cabin.height} rx="6"/>
  for door in cab.doors { <Sill door={door}/> }
  for seat in cab.seats { <Cushion seat={seat} is_folded={folded.has(seat.cell)}/> }
  if not cab.doors.any(door => door.fills(street.window)) {
    at = midpoint(street.window)
    is_upright = street.window.first.y == street.window.second.y
    <g transform="translate({at.x} {at.y}) rotate({if is_upright { -90 } else { 0 }}) translate(0 {if cab.cabin.has(street.window.first) { 9 } else { -9 }})">
      <OpenWindow/>
    </g>
  }
}

view Bodywork(cabin: Frame, has_trunk: Bool) {
  tail = cabin.x - (if has_trunk { 92.0 } else { wall })
  (nose, top, bottom) = (cabin.right() + 100.0, cabin.y - wall, cabin.bottom() + wall)
  middle = cabin.y + cabin.height / 2.0
  (length, width) = (nose - tail, bottom - top)

  <defs>
    <pattern id="checks" width="18" height="18" patternUnits="userSpaceOnUse">
      <path d="M0 0h18v18H0z" fill="#fff6dc"/>
      <path d="M0 0h9v9H0zM9 9h9v9H9z" fill="#1b1a22"/>
    </pattern>
    <pattern
      id="stripes"
      width="14"
      height="14"
      patternUnits="userSpaceOnUse"
      patternTransform="rotate(45)"
    >
      <path d="M0 0h14v14H0z" fill="#f7efdc"/>
      <path d="M0 0h14v7H0z" fill="#c2413f"/>
    </pattern>
    <linearGradient id="beam">
      <stop offset="0" stop-color="#fff3c4" stop-opacity="0.4"/>
      <stop offset="1" stop-color="#fff3c4" stop-opacity="0"/>
    </linearGradient>
  </defs>
  for y in [top + 44.0, bottom - 44.0] key y.to_fixed(0) {
    <path d="M{nose - 8.0} {y - 16.0}l330-44v120l-330-44z" fill="url(#beam)"/>
  }
  <rect x={tail + 4.0} y={top + 10.0} width={length} height={width} rx="40" opacity="0.35"/>
  for x in [tail + 30.0, nose - 108.0] key x.to_fixed(0) {
    <rect x={x} y={top - 8.0} width="68" height={width + 16.0} rx="9" fill="#0a0b10"/>
  }
  <rect
    class="chrome"
    x={tail - 7.0}
    y={top + 30.0}
    width={length + 14.0}
    height={width - 60.0}
    rx="10"
  />
  <rect
    class="paint"
    x={tail}
    y={top}
    width={length}
    height={width}
    rx={if has_trunk { 44 } else { 28 }}
  />
  <path
    class="glass"
    d="M{cabin.right() + 5.0} {cabin.y + 4.0}h12q36 {cabin.height / 2.0 - 4.0} 0 {cabin.height - 8.0}h-12z"
  />
  <g transform="translate({nose - 34.0} {middle}) rotate(90)">
    <rect x="-44" y="-16" width="88" height="32" rx="8" fill="#1b1a22"/>
    <text class="sign">"TAXI"</text>
  </g>
  for y in [top + 44.0, bottom - 44.0] key y.to_fixed(0) {
    <ellipse cx={nose - 7.0} cy={y} rx="8" ry="17" fill="#fffbe6"/>
    <rect x={tail - 1.0} y={y - 14.0} width="8" height="28" rx="4" fill="#e23d3d"/>
  }
  if has_trunk {
    <path
      class="glass"
      d="M{cabin.x - 6.0} {cabin.y + 8.0}h-8q-20 {cabin.height / 2.0 - 8.0} 0 {cabin.height - 16.0}h8z"
    />
    <rect x={tail + 26.0} y={top + 22.0} width="27" height={width - 44.0} fill="url(#checks)"/>
  }
  for y in [top + 9.0, bottom - 9.0] key y.to_fixed(0) {
    <path class="side-glass" d="M{cabin.x + 12.0} {y}h{cabin.width - 24.0}"/>
  }
}

// In a door's own frame, the way out is down and the hinge is on the right.
view DoorFrame(door: Door, children: view()) {
  at = center(door.cell)

  <g transform="translate({at.x} {at.y}) rotate({bearing(door.side) - 180.0}) scale({mirror(door)} 1)">
    children()
  </g>
}

fn mirror(door: Door) -> Int {
  if door.hanging == :hinged(door.side.clockwise) { -1 } else { 1 }
}

fn door_width(door: Door) -> F64 {
  if door.hanging is :sliding { 200.0 } else { 100.0 }
}

view Sill(door: Door) {
  <DoorFrame door={door}>
    <rect class="floor" x="-47" y="46" width={door_width(door) - 6.0} height="24"/>
    <path class="tread" d="M-42 57h{door_width(door) - 16.0}M-42 64h{door_width(door) - 16.0}"/>
  </DoorFrame>
}

pub view DoorLeaf(door: Door, street: Street, is_open: Bool, ...g) {
  width = door_width(door)
  slides_back = street.cab.has_trunk and door.cell.x > 0

  <DoorFrame door={door}>
    <g transform="translate({width - 50.0} 59)">
      <g
        class="door"
        class.open={is_open}
        class.sliding={door.hanging is :sliding}
        class.back={slides_back}
        ...
      >
        <rect class="reach" x={-width} y="-20" width={width} height="44"/>
        <rect class="paint leaf" x={2.0 - width} y="-9" width={width - 4.0} height="18" rx="6"/>
        if door.fills(street.window) {
          // Mirroring this again keeps its label readable.
          <g transform="translate(-50 0) scale(1 {mirror(door)})"><OpenWindow/></g>
        } else {
          <path class="side-glass" d="M{12.0 - width} 0h{width - 24.0}"/>
        }
      </g>
    </g>
  </DoorFrame>
}

view OpenWindow() {
  <g class="window">
    <rect x="-38" y="-10" width="76" height="20" rx="4"/>
    <path d="M-38-12v24M38-12v24"/>
    <text>"window"</text>
  </g>
}

view Cushion(seat: Seat, is_folded: Bool) {
  at = center(seat.cell)

  <g
    class="seat"
    class.folded={is_folded}
    data-seat="{seat.letter}"
    transform="translate({at.x} {at.y})"
  >
    <g transform="rotate({bearing(seat.back) + 90.0})">
      <rect class="cushion" x="-42" y="-45" width="84" height="90" rx="14"/>
      <path class="seam" d="M-30-22h62M-30 0h62M-30 22h62"/>
      <rect
        class="seatback"
        class.folds={seat.folds}
        x="-50"
        y="-47"
        width="15"
        height="94"
        rx="6"
      />
    </g>
  </g>
}
