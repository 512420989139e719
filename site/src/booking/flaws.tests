import random
import ../gigs { gigs }
import ../rules/bass { Bass }
import ../rules/cast { Place }
import ../rules/grid { Side }
import ./samples { any_puzzle, copy_of, side_door, spot }

test "a copy of each of the twelve is that very level, and keeps to the rules" {
  for index, gig in gigs {
    booking = copy_of(index + 1)
    expect booking.puzzle.level() == gig.level and booking_flaws(booking) == []
  }
}

fn titled(title: Str) -> List<Flaw> { booking_flaws(Booking { ..side_door(), title }) }

expect titled("") == [:no_title] and titled(" \u{a0}") == [:no_title] and titled("x") == []
expect titled("🎷".repeat(40)) == [] and titled("x".repeat(41)) == [:long_title]
expect titled("a\nb") == [:title_of_several_lines]

test "each cab has just the windows that README.md allows it" {
  listed =
    Model.all.map(model => model.windows().map(it => "{it.cell.x}{it.cell.y} {it.side.name}"))
  expect listed.map(windows => windows.join(", ")) == [
    "00 north, 10 north, 01 south",
    "00 north, 10 north, 02 south, 22 south",
    "00 north, 10 north, 12 south, 22 south",
    "00 north, 10 north, 01 west, 12 south",
    "00 north, 10 north, 22 south",
    "00 north, 10 north, 20 north, 01 west",
    "00 north, 10 north, 20 north, 32 south",
  ]
  beside_driver = Window { cell: Cell { x: 2, y: 0 }, side: :north }
  expect puzzle_flaws(Puzzle { ..side_door().puzzle, window: beside_driver }) == [:wrong_window]
}

// Gig 1's sidewalk runs from (-2, 2) to (4, 4). Its door swings through (0, 2), and stands open on
// that square's right.
fn with_bass(x: Int, y: Int, heading: Side) -> List<Flaw> {
  puzzle_flaws(Puzzle { ..side_door().puzzle, bass: Bass { middle: Cell { x, y }, heading } })
}

expect with_bass(3, 4, :east) == [] and with_bass(4, 4, :east) == [:bass_off_sidewalk]
expect with_bass(0, 2, :north) == [:bass_off_sidewalk] and with_bass(0, 3, :north) == []
expect with_bass(Int.max_value(), 3, :east) == [:bass_off_sidewalk]
expect with_bass(3, 3, :south) == [:bass_on_furniture]
expect with_bass(-1, 2, :west) == [] and with_bass(0, 2, :west) == [:bass_across_door]
expect with_bass(1, 2, :west) == [:bass_across_door]

fn with_furniture(x: Int, y: Int) -> List<Flaw> {
  var puzzle = side_door().puzzle
  puzzle.furniture.cell = Cell { x, y }
  puzzle_flaws(puzzle)
}

expect with_furniture(1, 2) == [] and with_furniture(0, 2) == [:furniture_in_swing]
expect with_furniture(4, 1) == [:furniture_off_sidewalk] and with_furniture(4, 4) == []

// Puts another rider in the place of gig 12's cake, which is on the floor at (1, 1).
fn with_rider(who: Who, start: Place, wishes: [Place]) -> List<Flaw> {
  var puzzle = copy_of(12).puzzle
  puzzle.riders[7] = Rider { who, start, wishes }
  puzzle_flaws(puzzle)
}

test "riders start in places of their own, and only bags on the floor" {
  (floor, wheel, laps) = (spot(1, 0), spot(3, 0), [Place.lap(:otis)])
  expect with_rider(:cake, floor, laps) == []
  expect with_rider(:cat, floor, laps) == [:rides_twice(:cat)]
  expect with_rider(:nana, floor, [wheel]) == [:wrong_start(:nana, floor)]
  expect with_rider(:cake, spot(2, 2), laps) == [:shared_start(:cleo, :cake, spot(2, 2))]
  for start in [wheel, spot(4, 0), :lap(:dot)] {
    expect with_rider(:cake, start, laps) == [:wrong_start(:cake, start)]
  }
}

test "a bag wants one or two laps of people aboard" {
  floor = spot(1, 1)
  expect with_rider(:cake, floor, []) == [:no_choice(:cake)]
  expect with_rider(:cake, floor, [:lap(:dot), :lap(:dot)]) == [:repeated_choice(:cake)]
  expect with_rider(:cake, floor, [:lap(:dot), :lap(:otis), :lap(:cleo)])
    == [:too_many_choices(:cake)]
  for wish in [Place.lap(:nana), :lap(:cat), spot(0, 0)] {
    expect with_rider(:cake, floor, [wish]) == [:wrong_choice(:cake)]
  }
}

fn with_choices(wishes: [Place]) -> List<Flaw> {
  var puzzle = copy_of(12).puzzle
  puzzle.riders[0].wishes = wishes
  puzzle_flaws(puzzle)
}

test "a person wants one to four seats, of which the wheel may be one" {
  four = [spot(3, 0), spot(0, 0), spot(0, 1), spot(2, 2)]
  expect with_choices(four) == [] and with_choices(four[..1]) == []
  expect with_choices(four + [spot(0, 2)]) == [:too_many_choices(:cleo)]
  expect with_choices([each(spot(1, 0), :lap(:otis))]) == [:wrong_choice(:cleo)]
}

test "a puzzle with no flaw starts legally" (seed: u32) {
  var rng = random.new(seed)
  puzzle = any_puzzle(edit rng)
  expect puzzle_flaws(puzzle) == [] and puzzle.level().allows(puzzle.level().start())
  expect Puzzle.of(puzzle.level()) == puzzle
}
