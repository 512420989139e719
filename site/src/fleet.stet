// The cabs that the levels use. `Cab.new` explains the plans.
import ./rules/cab { Cab, Door }
import ./rules/grid { Cell }

fn curb_door(name: Str, x: Int, y: Int) -> Door {
  Door { name, cell: Cell { x, y }, side: :south, hanging: :hinged(:east) }
}

fn sliding_door(x: Int, y: Int) -> Door {
  Door { name: "sliding door", cell: Cell { x, y }, side: :south, hanging: :sliding }
}

const tailgate = Door {
  name: "tailgate",
  cell: Cell { x: 0, y: 1 },
  side: :west,
  hanging: :hinged(:north),
}

pub const bubble = Cab([">fD", ">f>"], [curb_door("door", 0, 1)])

pub const sedan =
  Cab([">fD", ">f>", ">f>"], [curb_door("back door", 0, 2), curb_door("front door", 2, 2)])

pub const checker =
  Cab(["><D", "><>", "><>"], [curb_door("back door", 1, 2), curb_door("front door", 2, 2)])

pub const hackney = Cab(["><D", "><>", "><>"], [sliding_door(0, 2)])

pub const wagon =
  Cab([">fD", "ff>", ">f>"], [tailgate, curb_door("side door", 1, 2)], has_trunk: false)

pub const hatchback = Cab([">ffD", "fff>"], [tailgate, sliding_door(1, 1)], has_trunk: false)
pub const van = Cab([">.<D", ">.<>", ">f<>"], [sliding_door(1, 2), curb_door("front door", 3, 2)])
