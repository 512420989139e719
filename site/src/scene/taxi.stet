// The cab, with its roof off.
import ../rules/cab { Cab, Seat }
import ../rules/grid { Cell }
import ../rules/street { Street }
import ./doors { SideWindow, Sill }
import ./geometry { Frame, bearing, center, frame }

const wall = 18.0
const hood = 100.0
const trunk = 92.0
const bumper = 7.0

// Where the front bumper ends.
pub fn nose(cab: Cab) -> F64 { frame(cab.cabin).right() + hood + bumper }

pub view Taxi(street: Street, folded: [Cell]) {
  cab = street.cab
  cabin = frame(cab.cabin)
  rear = if cab.has_trunk { trunk } else { wall }
  body = Frame {
    x: cabin.x - rear,
    y: cabin.y - wall,
    width: rear + cabin.width + hood,
    height: cabin.height + 2.0 * wall,
  }

  <Finishes/>
  <Shell body={body} radius={if cab.has_trunk { 44.0 } else { 28.0 }}/>
  <Lamps body={body} y={body.y + 44.0}/>
  <Lamps body={body} y={body.bottom() - 44.0}/>
  <Hood cabin={cabin}/>
  if cab.has_trunk { <Trunk cabin={cabin}/> }
  <Cabin cabin={cabin}/>
  for door in cab.doors { <Sill door={door}/> }
  for seat in cab.seats { <Cushion seat={seat} is_folded={folded.has(seat.cell)}/> }
  if not cab.doors.any(door => door.fills(street.window)) { <SideWindow street={street}/> }
}

view Finishes() {
  <defs>
    <pattern id="checks" width="18" height="18" patternUnits="userSpaceOnUse">
      <path d="M0 0h18v18H0z" fill="#fff6dc"/>
      <path d="M0 0h9v9H0zM9 9h9v9H9z" fill="#1b1a22"/>
    </pattern>
    <pattern
      id="stripes"
      width="14"
      height="14"
      patternUnits="userSpaceOnUse"
      patternTransform="rotate(45)"
    >
      <path d="M0 0h14v14H0z" fill="#f7efdc"/>
      <path d="M0 0h14v7H0z" fill="#c2413f"/>
    </pattern>
    <linearGradient id="beam">
      <stop offset="0" stop-color="#fff3c4" stop-opacity="0.4"/>
      <stop offset="1" stop-color="#fff3c4" stop-opacity="0"/>
    </linearGradient>
  </defs>
}

view Shell(body: Frame, radius: F64) {
  Frame { width, height, .. } = body

  <g transform="translate({body.x} {body.y})">
    <rect class="shade" x="4" y="10" width={width} height={height} rx="40"/>
    <rect class="tires" x="30" y="-8" width="68" height={height + 16.0} rx="9"/>
    <rect class="tires" x={width - 108.0} y="-8" width="68" height={height + 16.0} rx="9"/>
    <rect
      class="chrome"
      x={-bumper}
      y="30"
      width={width + 2.0 * bumper}
      height={height - 60.0}
      rx="10"
    />
    <rect class="paint" width={width} height={height} rx={radius}/>
  </g>
}

view Lamps(body: Frame, y: F64) {
  <path d="M{body.right() - 8.0} {y - 16.0}l330-44v120l-330-44z" fill="url(#beam)"/>
  <ellipse cx={body.right() - 7.0} cy={y} rx="8" ry="17" fill="#fffbe6"/>
  <rect x={body.x - 1.0} y={y - 14.0} width="8" height="28" rx="4" fill="#e23d3d"/>
}

view Hood(cabin: Frame) {
  half = cabin.height / 2.0

  <g transform="translate({cabin.right()} {cabin.y})">
    <path class="glass" d="M5 4h12q36 {half - 4.0} 0 {cabin.height - 8.0}h-12z"/>
    <g transform="translate(66 {half}) rotate(90)">
      <rect x="-44" y="-16" width="88" height="32" rx="8" fill="#1b1a22"/>
      <text class="sign">"TAXI"</text>
    </g>
  </g>
}

view Trunk(cabin: Frame) {
  <g transform="translate({cabin.x} {cabin.y})">
    <path class="glass" d="M-6 8h-8q-20 {cabin.height / 2.0 - 8.0} 0 {cabin.height - 16.0}h8z"/>
    <rect x="-66" y="4" width="27" height={cabin.height - 8.0} fill="url(#checks)"/>
  </g>
}

view Cabin(cabin: Frame) {
  <g transform="translate({cabin.x} {cabin.y})">
    <path class="side-glass" d="M12-9h{cabin.width - 24.0}"/>
    <path class="side-glass" d="M12 {cabin.height + 9.0}h{cabin.width - 24.0}"/>
    <rect class="floor" width={cabin.width} height={cabin.height} rx="6"/>
  </g>
}

view Cushion(seat: Seat, is_folded: Bool) {
  at = center(seat.cell)

  <g class="seat" class.folded={is_folded} transform="translate({at.x} {at.y})">
    <g transform="rotate({bearing(seat.back) + 90.0})">
      <rect class="cushion" x="-42" y="-45" width="84" height="90" rx="14"/>
      <path class="seam" d="M-30-22h62M-30 0h62M-30 22h62"/>
      <rect
        class="seatback"
        class.folds={seat.folds}
        x="-50"
        y="-47"
        width="15"
        height="94"
        rx="6"
      />
    </g>
  </g>
}
