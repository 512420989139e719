import ./bass { Motion }
import ./grid { Side }

// The door is at the bottom left of this plan, and the window is across from it.
const door = Door { name: "door", cell: Cell { x: 0, y: 2 }, side: :south, hanging: :hinged(:east) }

const street = Street {
  area: Area { from: Cell { x: -2, y: -1 }, to: Cell { x: 4, y: 5 } },
  cab: Cab([">.D", ">f>", ">>>"], [door]),
  window: Cell { x: 0, y: 0 }.edge(:north),
  props: [Prop { fixture: :hydrant, cell: Cell { x: 4, y: 4 } }],
}

fn obstacle(x: Int, y: Int, heading: Side, motion: Motion, is_open: Bool = true) -> Obstacle? {
  sweep = Bass { middle: Cell { x, y }, heading }.sweep(motion)
  street.obstacle_to(sweep, street.cab.doors.filter(_ => is_open))
}

test "the bass goes in by an open door, and nowhere else" {
  expect obstacle(0, 4, :north, :slide(:north)) is none
  expect obstacle(0, 4, :north, :slide(:north), is_open: false) == :door
  expect obstacle(1, 4, :north, :slide(:north)) == :bodywork
  expect obstacle(-1, 4, :north, :slide(:north)) == :bodywork
}

test "an open door stands in the way of a slide or a pivot" {
  expect obstacle(1, 4, :north, :slide(:west)) == :door
  expect obstacle(1, 4, :north, :slide(:west), is_open: false) is none
  expect obstacle(1, 4, :north, :pivot(:counterclockwise)) == :door
  expect obstacle(1, 4, :north, :pivot(:clockwise)) is none
}

test "the neck fits through the window, and the body doesn't" {
  expect obstacle(0, 1, :north, :slide(:north)) is none
  expect obstacle(0, 0, :north, :slide(:south)) is none
  expect obstacle(0, 0, :north, :slide(:north)) == :window
  expect obstacle(0, 0, :north, :slide(:east)) == :window
  expect obstacle(0, 1, :south, :slide(:north)) == :window
}

test "a seatback that doesn't fold keeps the neck from the window behind it" {
  behind_seat = Street { ..street, window: Cell { x: 0, y: 1 }.edge(:west) }
  expect behind_seat.obstacle_to_neck(behind_seat.window, []) == :seatback

  behind_folding_seat = Street { ..behind_seat, cab: Cab([">.D", "ff>", ">>>"], [door]) }
  expect behind_folding_seat.obstacle_to_neck(behind_seat.window, []) is none
}

test "a fixed seatback, the driver and the street furniture all stop the bass" {
  expect obstacle(0, 1, :north, :slide(:east)) == :seatback
  expect obstacle(3, 4, :north, :slide(:east)) == :prop(:hydrant)
  expect obstacle(0, 4, :north, :slide(:south)) == :out_of_reach
  expect street.obstacle_in(Cell { x: 2, y: 0 }) == :driver
}
