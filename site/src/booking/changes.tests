import random
import ../rules/grid { Side }
import ./flaws { puzzle_flaws }
import ./samples { any_puzzle, copy_of }

fn mark(puzzle: Puzzle, place: Place) -> Text {
  cab = puzzle.model.cab()
  match place {
    :lap(owner) => "[{owner.name}]"
    :spot(cell) if cab.seat_at(cell) is some(seat) => "{seat.letter}"
    :spot(cell) => if cell == cab.driver { "@" } else { "." }
  }
}

// Each rider as in "cleo C DA".
fn lineup(puzzle: Puzzle) -> List<Text> {
  puzzle.riders.map(rider => {
    wishes = rider.wishes.map(wish => mark(puzzle, wish)).join("")
    "{rider.who.name} {mark(puzzle, rider.start)} {wishes}"
  })
}

test "gig 3 is just the same after a change to gig 2's cab and back" {
  puzzle = copy_of(3).puzzle
  in_sedan = in_cab(puzzle, :sedan)
  expect lineup(in_sedan) == lineup(puzzle) and puzzle_flaws(in_sedan) == []
  expect in_cab(in_sedan, :bubble) == puzzle
}

test "in a smaller cab, a rider whose place is gone takes a free one, or else gets out" {
  expect lineup(in_cab(copy_of(12).puzzle, :sedan)) == [
    "cleo H DGB",
    "otis G HC",
    "hazel B DEA",
    "dot D EB",
    "morty E DH",
    "snare F [morty]",
    "horn C [otis][hazel]",
    "cat A [cleo]",
  ]
  expect lineup(in_cab(copy_of(2).puzzle, :bubble))
    == ["cleo B CD", "otis D D", "hazel E E", "dot C B", "nana A BD"]
  expect lineup(in_cab(copy_of(8).puzzle, :van))[4] == "junior G @FGE"
}

fn window_after(number: Int, model: Model) -> (Int, Int, Side) {
  Window { cell, side } = in_cab(copy_of(number).puzzle, model).window
  (cell.x, cell.y, side)
}

expect window_after(2, :van) == (1, 0, :north) and window_after(6, :hatchback) == (0, 1, :west)
expect window_after(5, :checker) == (1, 2, :south) and window_after(12, :sedan) == (2, 2, :south)
expect window_after(8, :hackney) == (2, 2, :south) and window_after(11, :bubble) == (0, 1, :south)

test "any draft in any cab keeps each letter that the cab has, and nothing that it lacks" (
  seed: u32,
  model: Model,
) {
  var rng = random.new(seed)
  before = any_puzzle(edit rng)
  after = in_cab(before, model)
  for flaw in puzzle_flaws(after) {
    expect flaw is :no_choice(_) | :furniture_in_swing | :bass_on_furniture | :bass_across_door
  }

  marks = model.cab().seats.map(seat => "{seat.letter}")
    + ["@"]
    + after.riders.map(rider => "[{rider.who.name}]")
  aboard = after.riders.map(rider => rider.who)
  expect before.riders.map(rider => rider.who).filter(who => aboard.has(who)) == aboard
  for rider in before.riders {
    has_letter = marks.has(mark(before, rider.start))
    kept = after.riders.first_where(other => other.who == rider.who) else {
      expect not has_letter and free_start(after, rider.who) is none
      continue
    }

    expect not has_letter or mark(after, kept.start) == mark(before, rider.start)
    expect kept.wishes.map(wish => mark(after, wish))
      == rider.wishes.map(wish => mark(before, wish)).filter(wish => marks.has(wish))
  }
}

test "removing a person takes their lap off each bag's choices, and changes nothing else" {
  expect lineup(without(copy_of(3).puzzle, :cleo))
    == ["otis D BEA", "hazel C DBC", "snare A [otis]"]
}

test "a bass that's turned at the sidewalk's edge is brought back onto it" {
  corner = Bass { middle: Cell { x: -1, y: 2 }, heading: :north }
  expect bass_within(Model.bubble.sidewalk(), corner).middle == Cell { x: -1, y: 3 }
}
