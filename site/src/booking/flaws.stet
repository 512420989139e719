// Which of the rules for a booked gig a draft breaks.
import unicode
import ../gigs { play_area }
import ../rules/cab { Cab }
import ../rules/cast { Place, Rider, Who, are_distinct }
import ../rules/grid { Cell }
import ../rules/level { is_clear, is_seated }
import ./puzzle { Booking, Model, Puzzle, Window, most_choices }

pub const longest_title = 40

pub type Flaw =
  | no_title
  | long_title
  | title_of_several_lines
  | wrong_window
  | furniture_off_sidewalk
  | furniture_in_swing
  | bass_off_sidewalk
  | bass_on_furniture
  | bass_across_door
  | rides_twice(Who)
  | wrong_start(Who, Place)
  | shared_start(first: Who, second: Who, Place)
  | no_choice(Who)
  | too_many_choices(Who)
  | repeated_choice(Who)
  | wrong_choice(Who)

pub fn booking_flaws(booking: Booking) -> List<Flaw> {
  claim result.is_empty() == (is_title(booking.title) and is_legal(booking.puzzle))

  title_flaws(booking.title) + puzzle_flaws(booking.puzzle)
}

fn title_flaws(title: Str) -> List<Flaw> {
  claim result.is_empty() == is_title(title)

  if unicode.trim(title).is_empty() { return [:no_title] }
  if title.char_count() > longest_title { return [:long_title] }
  if title.has('\n') or title.has('\r') { return [:title_of_several_lines] }
  []
}

pub fn puzzle_flaws(puzzle: Puzzle) -> List<Flaw> {
  claim result.is_empty() == is_legal(puzzle)

  // Nobody starts under the bass, at the wheel or on someone else, and the bass is in nothing
  // solid.
  claim if result.is_empty() { is_clear(puzzle.level(), puzzle.level().start()) }
  claim if result.is_empty() { is_seated(puzzle.level(), puzzle.level().start()) }

  window_flaws(puzzle) + sidewalk_flaws(puzzle) + rider_flaws(puzzle)
}

fn window_flaws(puzzle: Puzzle) -> List<Flaw> {
  claim result.is_empty() == is_window(puzzle.model, puzzle.window)

  if puzzle.model.windows().has(puzzle.window) { [] } else { [:wrong_window] }
}

fn sidewalk_flaws(puzzle: Puzzle) -> List<Flaw> {
  claim result.is_empty() == is_sidewalk_legal(puzzle)

  (sidewalk, doors) = (puzzle.model.sidewalk(), puzzle.model.cab().doors)
  (bass, furniture) = (puzzle.bass, puzzle.furniture.cell)
  var flaws = List<Flaw>()
  if not sidewalk.has(furniture) { flaws.push(:furniture_off_sidewalk) }
  if doors.any(door => door.swing() == furniture) { flaws.push(:furniture_in_swing) }

  // The middle comes first, since a link may put it so far off that its ends would overflow.
  if not (sidewalk.has(bass.middle) and sidewalk.has(bass.base()) and sidewalk.has(bass.neck())) {
    return flaws + [:bass_off_sidewalk]
  }

  if bass.cells().has(furniture) { flaws.push(:bass_on_furniture) }
  if doors.any(door => door.leaf() == bass.waist() or door.leaf() == bass.collar()) {
    flaws.push(:bass_across_door)
  }

  flaws
}

fn rider_flaws(puzzle: Puzzle) -> List<Flaw> {
  claim result.is_empty() == are_riders_legal(puzzle)

  var flaws = List<Flaw>()
  for index, rider in puzzle.riders {
    earlier = puzzle.riders[..index]
    if earlier.any(other => other.who == rider.who) { return [:rides_twice(rider.who)] }
    if not puzzle.model.starts(rider.who).has(rider.start) {
      flaws.push(:wrong_start(rider.who, rider.start))
    } else if earlier.first_where(other => other.start == rider.start) is some(other) {
      flaws.push(:shared_start(other.who, rider.who, rider.start))
    }

    if choice_flaw(puzzle, rider) is some(flaw) { flaws.push(flaw) }
  }

  flaws
}

fn choice_flaw(puzzle: Puzzle, rider: Rider) -> Flaw? {
  claim (result is none) == has_legal_choices(puzzle, rider)

  Rider { who, wishes, .. } = rider
  if wishes.is_empty() { return :no_choice(who) }
  if wishes.size > most_choices(who) { return :too_many_choices(who) }
  if not are_distinct(wishes) { return :repeated_choice(who) }
  offered = puzzle.choices(who)
  if wishes.all(wish => offered.has(wish)) { none } else { :wrong_choice(who) }
}

// The rest of this file is the rules as README.md gives them.

pub spec fn is_title(title: Str) -> Bool {
  not unicode.trim(title).is_empty()
    and title.char_count() <= 40
    and every byte in title.bytes { byte != '\n' and byte != '\r' }
}

pub spec fn is_legal(puzzle: Puzzle) -> Bool {
  is_window(puzzle.model, puzzle.window) and is_sidewalk_legal(puzzle) and are_riders_legal(puzzle)
}

spec fn is_window(model: Model, window: Window) -> Bool {
  (cab, cell) = (model.cab(), window.cell)
  (window.side == :north and cell.y == 0 and 0 <= cell.x < cab.driver.x)
    or (any door in cab.doors {
      door.hanging is :hinged(_) and door.cell == cell and door.side == window.side
    })
    or (model == :hackney and cell.x == 2 and cell.y == 2 and window.side == :south)
}

spec fn is_on_sidewalk(cab: Cab, cell: Cell) -> Bool {
  play_area(cab).has(cell) and cell.y > cab.cabin.to.y
}

spec fn is_sidewalk_legal(puzzle: Puzzle) -> Bool {
  (cab, bass, furniture) = (puzzle.model.cab(), puzzle.bass, puzzle.furniture.cell)
  is_on_sidewalk(cab, furniture)
    and is_on_sidewalk(cab, bass.middle)
    and (every cell in bass.cells() { is_on_sidewalk(cab, cell) and cell != furniture })
    and every door in cab.doors {
      door.swing() != furniture and door.leaf() != bass.waist() and door.leaf() != bass.collar()
    }
}

spec fn are_riders_legal(puzzle: Puzzle) -> Bool {
  every index, rider in puzzle.riders {
    has_legal_start(puzzle.model.cab(), rider)
      and has_legal_choices(puzzle, rider)
      and every other in puzzle.riders[..index] {
        other.who != rider.who and other.start != rider.start
      }
  }
}

spec fn is_seat(cab: Cab, cell: Cell) -> Bool {
  any seat in cab.seats { seat.cell == cell }
}

pub spec fn has_legal_start(cab: Cab, rider: Rider) -> Bool {
  rider.start is :spot(cell)
    and cab.cabin.has(cell)
    and cell != cab.driver
    and (rider.who.is_bag or is_seat(cab, cell))
}

spec fn has_legal_choices(puzzle: Puzzle, rider: Rider) -> Bool {
  (cab, is_bag) = (puzzle.model.cab(), rider.who.is_bag)
  1 <= rider.wishes.size <= (if is_bag { 2 } else { 4 }) and every rank, wish in rider.wishes {
    (every better in 0..rank { rider.wishes[better] != wish }) and match wish {
      :spot(cell) => not is_bag and (is_seat(cab, cell) or cell == cab.driver)
      :lap(owner) => is_bag
        and not owner.is_bag
        and any other in puzzle.riders { other.who == owner }
    }
  }
}
