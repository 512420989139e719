import ./cast { Rider, Who }
import ./game { Game }
import ./grid { Area, Side }

const door = Door { name: "door", cell: Cell { x: 0, y: 2 }, side: :south, hanging: :hinged(:east) }
const far_window = Cell { x: 0, y: 0 }.edge(:north)
const door_window = Cell { x: 0, y: 2 }.edge(:south)

fn spot(x: Int, y: Int) -> Place { :spot(Cell { x, y }) }

fn level_with(x: Int, y: Int, heading: Side, take riders: List<Rider> = []) -> Level {
  street = Street {
    area: Area { from: Cell { x: -2, y: -1 }, to: Cell { x: 4, y: 5 } },
    cab: Cab([">fD", ">f>", ">f>"], [door]),
    window: far_window,
  }

  Level { street, bass: Bass { middle: Cell { x, y }, heading }, riders }
}

fn after(level: Level, moves: [Move]) -> Position {
  var position = level.start()
  for move in moves {
    :done(next, _) = attempt(level, position, move) else panic("a move was refused")
    position = next
  }

  position
}

test "the cab leaves once the door is shut behind the bass" {
  level = level_with(0, 2, :north)
  expect attempt(level, level.start(), :swing(door)) == :bass_in_doorway
  expect not level.is_solved(after(level, [:carry(:slide(:north))]))
  expect level.is_solved(after(level, [:carry(:slide(:north)), :swing(door)]))
  expect level.is_solved(after(level, [
    :carry(:slide(:north)),
    :carry(:slide(:north)),
    :swing(door),
  ]))
}

test "it doesn't leave with the bass on the sidewalk, and the door opens again" {
  level = level_with(2, 4, :east)
  expect not level.is_solved(after(level, [:swing(door)]))
  expect after(level, [:swing(door), :swing(door)]) == level.start()
}

test "a door won't swing through a bass that's standing outside it" {
  level = level_with(0, 4, :north)
  expect attempt(level, level.start(), :swing(door)) == :bass_in_doorway
}

test "a door shuts over the neck only if its window is the open one" {
  var level = level_with(0, 2, :south)
  expect attempt(level, level.start(), :swing(door)) == :bass_in_doorway
  level.street.window = door_window
  expect level.is_solved(after(level, [:swing(door)]))
  level.bass.heading = :north
  expect attempt(level, level.start(), :swing(door)) == :bass_in_doorway
}

test "a seat that the bass folds stays down, and nobody can go back to it" {
  cleo = Rider { who: :cleo, start: spot(1, 1), wishes: [spot(1, 1), spot(0, 0)] }
  level = level_with(0, 1, :north, [cleo])
  position = after(level, [:carry(:slide(:east))])
  expect position.folded == [Cell { x: 1, y: 0 }, Cell { x: 1, y: 1 }, Cell { x: 1, y: 2 }]
  expect position.places == [spot(0, 0)]
  expect attempt(level, position, :carry(:slide(:west))) == :stuck(0, [])
}

test "a move that leaves someone with nowhere to go says who it is" {
  cleo = Rider { who: :cleo, start: spot(0, 2), wishes: [spot(1, 2)] }
  otis = Rider { who: :otis, start: spot(1, 2), wishes: [spot(0, 2)] }
  level = level_with(0, 4, :north, [cleo, otis])
  outcome = attempt(level, level.start(), :carry(:slide(:north)))
  expect outcome == :stuck(1, [Hop { rider: 0, to: spot(1, 2) }])
}

test "a chain can run through every seat in the cab" {
  seats = [
    spot(0, 2), spot(0, 1), spot(0, 0), spot(1, 0), spot(1, 1), spot(1, 2), spot(2, 2), spot(2, 1),
  ]
  riders =
    List.filled_by(7, i => Rider { who: Who.all[i], start: seats[i], wishes: [seats[i + 1]] })
  expect after(level_with(0, 4, :north, riders), [:carry(:slide(:north))]).places == seats[1..]
}

test "a swing leaves the other door as it was" {
  front = Door { ..door, name: "front door", cell: Cell { x: 2, y: 2 } }
  var level = level_with(0, 5, :east)
  level.street.cab.doors.push(front)
  expect after(level, [:swing(door)]).open == [front]
  expect after(level, [:swing(front)]).open == [door]
  expect after(level, [:swing(front), :swing(door), :swing(front)]).open == [front]
}

test "a game counts the moves that are made, and takes them back one at a time" {
  cleo = Rider { who: :cleo, start: spot(0, 2), wishes: [spot(0, 1)] }
  level = level_with(0, 4, :north, [cleo])
  var game = Game(level)
  expect game.play(:carry(:slide(:north))) is :done(_, _)
  expect game.play(:carry(:slide(:north))) is :stuck(_, _)
  expect game.moves() == 1 and game.position.places == [spot(0, 1)]

  game.undo()
  game.undo()
  expect game.moves() == 0 and game.position == level.start()
}
