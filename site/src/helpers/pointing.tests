// Pressing and dragging on the board, in play or in the editor.
import test_tabs { BrowserTab, css, open_blank_tab }

pub const board = css(".board")

// A point in the drawing's units, in which a square is 100 wide and seat A is at the origin.
pub type Spot = (F64, F64)

pub type Hand = mouse | finger | second_finger

// Opens the page on a device that has a touch screen, unless it's for a mouse.
pub fn open_tab_for(hand: Hand, address: Str = "/", size: (Int, Int)? = none) -> BrowserTab {
  tab = open_blank_tab()
  if hand is not :mouse { tab.add_touch_screen() }
  if size is some((width, height)) { tab.resize(width, height) }
  tab.visit(address)
  tab
}

// Presses at the first point, moves through any others, and keeps hold.
pub fn hold(tab: BrowserTab, points: [Spot], hand: Hand = :mouse) {
  if finger_number(hand) is some(finger) {
    tab.finger_down(board, points[0].0, points[0].1, finger: finger)
  } else {
    move_to(tab, points[0])
    tab.pointer_down()
  }

  for point in points[1..] { move_to(tab, point, hand: hand) }
}

pub fn move_to(tab: BrowserTab, point: Spot, hand: Hand = :mouse) {
  if finger_number(hand) is some(finger) {
    tab.finger_move(board, point.0, point.1, finger: finger)
  } else {
    tab.point_at(board, point.0, point.1)
  }
}

pub fn let_go(tab: BrowserTab, hand: Hand = :mouse) {
  if finger_number(hand) is some(finger) { tab.finger_up(finger: finger) } else { tab.pointer_up() }
}

pub fn drag(tab: BrowserTab, points: [Spot], hand: Hand = :mouse) {
  hold(tab, points, hand: hand)
  let_go(tab, hand: hand)
}

// With a finger, this is a tap.
pub fn click_at(tab: BrowserTab, point: Spot, hand: Hand = :mouse) {
  drag(tab, [point], hand: hand)
}

table finger_number(hand: Hand) -> Int? {
  :mouse         => none
  :finger        => 1
  :second_finger => 2
}
