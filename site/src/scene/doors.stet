// The doors, and the window that's rolled down.
import page
import ../rules/cab { Cab, Door }
import ../rules/street { Street }
import ./geometry { bearing, center, midpoint }

// In a door's own frame, the way out is down and the hinge is on the right.
view DoorFrame(door: Door, children: view()) {
  at = center(door.cell)

  <g transform="translate({at.x} {at.y}) rotate({bearing(door.side) - 180.0}) scale({mirror(door)} 1)">
    children()
  </g>
}

fn mirror(door: Door) -> Int {
  if door.hanging == :hinged(door.side.clockwise) { -1 } else { 1 }
}

fn door_width(door: Door) -> F64 {
  if door.hanging is :sliding { 200.0 } else { 100.0 }
}

pub view Sill(door: Door) {
  <DoorFrame door={door}>
    <rect class="floor" x="-47" y="46" width={door_width(door) - 6.0} height="24"/>
    <path class="tread" d="M-42 57h{door_width(door) - 16.0}M-42 64h{door_width(door) - 16.0}"/>
  </DoorFrame>
}

// These are all the parts of a DoorLeaf that take a click. `door_at` finds them by these classes.
const clickable_parts = [".reach", ".leaf", ".window"]

pub view DoorLeaf(door: Door, street: Street, is_open: Bool, ...g) {
  width = door_width(door)

  <DoorFrame door={door}>
    <g transform="translate({width - 50.0} 59)">
      <g
        class="door"
        data-door={door.name}
        class.open={is_open}
        class.sliding={door.hanging is :sliding}
        class.back={street.cab.has_trunk}
        class.rearmost={door.cell.x == 0}
        ...
      >
        // `door_at` knows only the parts whose classes are in `clickable_parts`. The reach stops
        // short of the door's tip, where it would cover the hinge of the next door.
        <rect class="reach" x={16.0 - width} y="-20" width={width - 16.0} height="44"/>
        <rect class="leaf" x={2.0 - width} y="-9" width={width - 4.0} height="18" rx="6"/>
        if door.fills(street.window) {
          // Mirroring this again keeps its label readable.
          <g transform="translate(-50 0) scale(1 {mirror(door)})"><OpenWindow/></g>
        } else {
          <path class="side-glass" d="M{12.0 - width} 0h{width - 24.0}"/>
        }
      </g>
    </g>
  </DoorFrame>
}

// The door on the board that would take a click at this point of the window, if nothing were over
// it.
pub fn door_at(cab: Cab, x: F64, y: F64) -> Door? {
  pixel = page.Rect { x: x - 0.5, y: y - 0.5, width: 1.0, height: 1.0 }
  cab.doors.last_where(door => clickable_parts.any(part => {
    page.rect("[data-door='{door.name}'] {part}") is some(box) and box.overlaps(pixel)
  }))
}

// The open window, where it's in the side of the cab and not in a door.
pub view SideWindow(street: Street) {
  edge = street.window
  at = midpoint(edge)
  degrees = if edge.first.y == edge.second.y { -90 } else { 0 }
  outward = if street.cab.cabin.has(edge.first) { 9 } else { -9 }

  <g transform="translate({at.x} {at.y}) rotate({degrees}) translate(0 {outward})"><OpenWindow/></g>
}

// In a door, this is one of the `clickable_parts`.
view OpenWindow() {
  <g class="window">
    <rect x="-38" y="-10" width="76" height="20" rx="4"/>
    <path d="M-38-12v24M38-12v24"/>
    <text>"window"</text>
  </g>
}
