// Booked gigs for tests to share.
import random
import ../gigs { gigs }
import ../rules/bass { Bass }
import ../rules/cast { Place, Rider, Who }
import ../rules/grid { Cell, Side }
import ../rules/street { Fixture, Prop }
import ./flaws { puzzle_flaws }
import ./puzzle { Booking, Model, Puzzle, Window, most_choices }

pub fn spot(x: Int, y: Int) -> Place { :spot(Cell { x, y }) }

pub fn copy_of(number: Int) -> Booking {
  Booking { title: gigs[number - 1].title, puzzle: Puzzle.of(gigs[number - 1].level) }
}

// Gig 1, with Cleo wanting A and then D, and the window in the door. Its par is 5.
pub fn side_door() -> Booking {
  var puzzle = copy_of(1).puzzle
  puzzle.riders[0].wishes = [spot(0, 0), spot(1, 1)]
  puzzle.window = Window { cell: Cell { x: 0, y: 1 }, side: :south }
  Booking { title: "Side Door", puzzle }
}

pub fn pick<T: Copy>(edit rng: random.Rng, items: [T]) -> T { items[rng.below(items.size)] }

// Any puzzle that keeps to the rules, which may have no finish.
pub fn any_puzzle(edit rng: random.Rng) -> Puzzle {
  model = pick(edit rng, Model.all)
  squares = model.sidewalk().cells()
  var puzzle = copy_of(1).puzzle
  puzzle.model = model
  puzzle.window = pick(edit rng, model.windows())
  puzzle.riders = []
  loop {
    puzzle.bass = Bass { middle: pick(edit rng, squares), heading: pick(edit rng, Side.all) }
    puzzle.furniture = Prop { fixture: pick(edit rng, Fixture.all), cell: pick(edit rng, squares) }
    if puzzle_flaws(puzzle).is_empty() { break }
  }

  var cast = Who.all.map(who => who)
  rng.shuffle(edit cast)
  for who in cast[..rng.below(cast.size + 1)] {
    free = model.starts(who).filter(place => puzzle.riders.all(other => other.start != place))
    if free.is_empty() { continue }
    puzzle.riders.push(Rider { who, start: pick(edit rng, free), wishes: [] })
  }

  if puzzle.riders.all(rider => rider.who.is_bag) { puzzle.riders = [] }
  for index in 0..puzzle.riders.size {
    who = puzzle.riders[index].who
    var wishes = puzzle.choices(who)
    rng.shuffle(edit wishes)
    wishes.truncate(1 + rng.below(most_choices(who)))
    puzzle.riders[index].wishes = wishes
  }

  puzzle
}

// The van with every place taken, and as many choices as there can be.
pub fn fullest() -> Puzzle {
  var puzzle = copy_of(10).puzzle
  places = puzzle.model.starts(:cake)
  puzzle.riders = List.filled_by(places.size, index => {
    who = Who.all[index]
    wishes: List<Place> = if who.is_bag {
      [:lap(Who.all[index - 8]), :lap(:junior)]
    } else {
      [1, 2, 4, 7].map(step => places[(index + step) % 9])
    }

    Rider { who, start: places[index], wishes }
  })

  puzzle
}
