// Where the pointer is in the drawing, in play or in the editor. Both draw on board.stet's
// Backdrop, whose play area is measured here.
import page
import ../rules/street { Street }
import ./geometry { Point, frame }

pub fn pointer_at(event: PointerEvent, street: Street) -> Point? {
  in_drawing(event.client_x, event.client_y, street)
}

// The same for any point of the window.
pub fn in_drawing(x: F64, y: F64, street: Street) -> Point? {
  box = try page.rect("#play-area")
  area = frame(street.area)
  scale = area.width / box.width
  Point { x: area.x + (x - box.x) * scale, y: area.y + (y - box.y) * scale }
}
