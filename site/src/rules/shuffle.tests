import ./cast { Who }

// These tests use one row of seats, numbered from 0, with the driver in seat 9.
fn cell(x: Int) -> Cell { Cell { x, y: 0 } }

fn seat(x: Int) -> Place { :spot(cell(x)) }

fn person(who: Who, start: Int, wishes: [Int]) -> Rider {
  Rider { who, start: seat(start), wishes: wishes.map(seat) }
}

fn push_onto(seats: [Int], folded: [Int] = []) -> Push {
  Push {
    touched: seats.map(cell),
    covered: seats.map(cell),
    folded: folded.map(cell),
    driver: cell(9),
  }
}

// Where everyone ends up, or none if the move is canceled.
fn seating(riders: [Rider], push: Push) -> List<Place>? {
  places = riders.map(rider => rider.start)
  outcome = shuffle(riders, places, push)
  if outcome.stuck is none { after_hops(places, outcome.hops) } else { none }
}

test "a first choice is taken even if someone's in it and the second is empty" {
  riders = [person(:cleo, 0, [1, 5]), person(:otis, 1, [0, 1, 2]), person(:hazel, 3, [4])]
  expect seating(riders, push_onto([0])) == [seat(1), seat(2), seat(3)]
}

test "the driver's seat and a folded seat are passed over" {
  expect seating([person(:junior, 0, [9, 1, 2])], push_onto([0], folded: [1])) == [seat(2)]
}

test "a chain that ends with nowhere to go is canceled, and nobody tries a second choice" {
  riders = [person(:cleo, 0, [1, 5]), person(:otis, 1, [2]), person(:hazel, 2, [1, 0])]
  outcome = shuffle(riders, riders.map(rider => rider.start), push_onto([0]))
  expect outcome.stuck == 2 and outcome.hops.map(hop => hop.rider) == [0, 1]
}

test "one chain finishes before the next begins" {
  riders = [person(:cleo, 0, [2]), person(:otis, 1, [3, 4]), person(:hazel, 2, [3, 5])]
  expect seating(riders, push_onto([0, 1])) == [seat(2), seat(4), seat(3)]
}

test "riders go in the order of the list, unless one is bumped before their turn" {
  riders = [person(:cleo, 2, [0]), person(:otis, 1, [3, 4]), person(:hazel, 0, [3, 4])]
  places = riders.map(rider => rider.start)
  brush = Push { ..push_onto([5]), touched: [cell(0), cell(1), cell(2)] }
  expect shuffle(riders, places, brush).hops.map(hop => hop.rider) == [0, 2, 1]
  expect shuffle(riders, places, push_onto([0, 1])).hops.map(hop => hop.rider) == [1, 2]
}

test "someone whom a pivot only brushes has to move, but their seat is free for another" {
  riders = [person(:cleo, 0, [0, 1]), person(:otis, 1, [0])]
  expect seating(riders, Push { ..push_onto([5]), touched: [cell(0)] }) == [seat(1), seat(0)]
}

test "a lap takes one bag, whether it was filled earlier or in the same move" {
  wishes: List<Place> = [:lap(:cleo), :lap(:otis)]
  people = [person(:cleo, 0, []), person(:otis, 1, [])]
  snare = Rider { who: :snare, start: seat(2), wishes }
  cake = Rider { who: :cake, start: seat(3), wishes }
  cat = Rider { who: :cat, start: :lap(:cleo), wishes }

  expect seating(people + [snare, cake], push_onto([2, 3])) == [seat(0), seat(1)] + wishes
  expect seating(people + [snare, cat], push_onto([2]))
    == [seat(0), seat(1), :lap(:otis), :lap(:cleo)]
  expect seating(people + [snare, cake, cat], push_onto([2, 3])) is none
}
