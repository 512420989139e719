// The levels, in the order that they're played.
import ./fleet { bubble, checker, hackney, hatchback, sedan, van, wagon }
import ./rules/bass { Bass }
import ./rules/cab { Cab }
import ./rules/cast { Place, Rider, Who }
import ./rules/grid { Area, Cell, Edge, Side }
import ./rules/level { Level }
import ./rules/street { Fixture, Prop, Street }

// `par` is the fewest moves that will do. `booked_as` is the id of a gig of the player's own.
pub data Gig {
  title: Text,
  tip: Text,
  farewell: Text,
  par: Int,
  level: Level,
  booked_as: Text? = none,
}

// This tells gigs apart, since they may share a title. A gig's best score and its moves are saved
// under it.
pub fn Gig.id(self) -> Text { @booked_as else @title }

pub const gigs: List<Gig> = [
  Gig {
    title: "Sound Check",
    tip: "The quartet is late. Line the bass up with the door, pivot, and slide it in until its neck is out of the window. Then shut the door.",
    farewell: "There was never going to be a seat for the bassist. You run.",
    par: 6,
    level: Level {
      street: curbside(bubble, window(0, 0, :north), prop(:hydrant, 3, 2)),
      bass: bass(-1, 3, :west),
      riders: [
        person(bubble, :cleo, 'C', "DA"),
        person(bubble, :otis, 'A', "BD"),
        person(bubble, :hazel, 'E', "DB"),
      ],
    },
  },
  Gig {
    title: "Scoot Over",
    tip: "A nudged passenger takes the first available seat on their list. If someone's in it, they get nudged in turn.",
    farewell: "Dot warms up the whole way. The driver turns the radio off, then back on.",
    par: 7,
    level: Level {
      street: curbside(sedan, window(1, 0, :north), prop(:mailbox, 4, 3)),
      bass: bass(1, 4, :west),
      riders: [
        person(sedan, :cleo, 'F', "GCD"),
        person(sedan, :otis, 'G', "HD"),
        person(sedan, :hazel, 'H', "EG"),
        person(sedan, :dot, 'C', "GB"),
        person(sedan, :nana, 'A', "BD"),
      ],
    },
  },
  Gig {
    title: "Bags' Groove",
    tip: "This cab has no empty seat to spare. A nudged bag is lifted onto a lap, and a lap holds only one.",
    farewell: "Every pothole is a rimshot.",
    par: 7,
    level: Level {
      street: curbside(bubble, window(0, 0, :north), prop(:hydrant, 4, 2)),
      bass: bass(-1, 4, :west),
      riders: [
        person(bubble, :cleo, 'B', "ADB"),
        person(bubble, :otis, 'D', "BEA"),
        person(bubble, :hazel, 'C', "DBC"),
        bag(:snare, seat(bubble, 'A'), [:cleo, :otis]),
      ],
    },
  },
  Gig {
    title: "Bottom First",
    tip: "Tonight the open window is in the back door. A door will shut over the neck if the neck goes through it.",
    farewell: "The scroll collects two hats and a parking ticket.",
    par: 9,
    level: Level {
      street: curbside(checker, window(1, 2, :south), prop(:lamp, -1, 3)),
      bass: bass(3, 4, :west),
      riders: [
        person(checker, :cleo, 'H', "GDH"),
        person(checker, :otis, 'E', "HBD"),
        person(checker, :hazel, 'D', "GBE"),
        person(checker, :morty, 'G', "ECG"),
        person(checker, :percy, 'F', "CA"),
        bag(:charts, seat(checker, 'A'), [:percy]),
      ],
    },
  },
  Gig {
    title: "Excuse Me, Please",
    tip: "If anyone in a chain has nowhere to go, the whole move is canceled. A poke through the other door can change who sits where.",
    farewell: "Nobody is where they started, and nobody is speaking.",
    par: 11,
    level: Level {
      street: curbside(sedan, window(0, 2, :south), prop(:hydrant, 4, 5)),
      bass: bass(2, 4, :east),
      riders: [
        person(sedan, :cleo, 'H', "FDH"),
        person(sedan, :otis, 'D', "HGA"),
        person(sedan, :hazel, 'F', "DAF"),
        person(sedan, :nana, 'E', "BE"),
        bag(:horn, seat(sedan, 'C'), [:otis, :hazel]),
        bag(:charts, seat(sedan, 'G'), [:cleo]),
        bag(:cake, seat(sedan, 'B'), [:nana]),
      ],
    },
  },
  Gig {
    title: "In Through the Back",
    tip: "Striped seatbacks fold when the bass pushes past them. A folded seat stays down, and nobody can sit there.",
    farewell: "The cat has opinions about the tempo.",
    par: 13,
    level: Level {
      street: curbside(wagon, window(0, 1, :west), prop(:lamp, -3, 5)),
      bass: bass(2, 4, :east),
      riders: [
        person(wagon, :cleo, 'C', "GF"),
        person(wagon, :otis, 'G', "GFB"),
        person(wagon, :hazel, 'F', "DCG"),
        person(wagon, :dot, 'E', "HD"),
        person(wagon, :morty, 'H', "EG"),
        bag(:snare, seat(wagon, 'D'), [:otis, :cleo]),
        bag(:cat, seat(wagon, 'B'), [:cleo, :hazel]),
      ],
    },
  },
  Gig {
    title: "Pivot! Pivot!",
    tip: "A sliding door is wide enough to pivot in. A pivot nudges everyone that either end brushes past.",
    farewell: "The cake is mostly fine.",
    par: 11,
    level: Level {
      street: curbside(hackney, window(1, 0, :north), prop(:mailbox, 2, 5)),
      bass: bass(0, 4, :east),
      riders: [
        person(hackney, :cleo, 'A', "DAC"),
        person(hackney, :otis, 'C', "DBE"),
        person(hackney, :hazel, 'F', "ACG"),
        person(hackney, :dot, 'G', "BG"),
        bag(:horn, seat(hackney, 'D'), [:otis]),
        bag(:cake, seat(hackney, 'B'), [:hazel, :otis]),
      ],
    },
  },
  Gig {
    title: "Junior Wants to Drive",
    tip: "Junior's first choice is the wheel. The driver never moves.",
    farewell: "Junior makes the engine noises instead.",
    par: 14,
    level: Level {
      street: curbside(checker, window(2, 2, :south), prop(:hydrant, -1, 5)),
      bass: bass(-1, 4, :east),
      riders: [
        person(checker, :cleo, 'E', "EHC"),
        person(checker, :otis, 'C', "DGB"),
        person(checker, :hazel, 'D', "EDH"),
        person(checker, :nana, 'F', "FDH"),
        person(checker, :junior, 'G', "@FGE"),
        bag(:cake, seat(checker, 'B'), [:cleo, :hazel]),
        bag(:charts, seat(checker, 'H'), [:junior]),
      ],
    },
  },
  Gig {
    title: "Giant Steps",
    tip: "Most of the seats in this one fold, and there are three people who'd like to keep theirs.",
    farewell: "Three changes of key, and rather more changes of seat.",
    par: 16,
    level: Level {
      street: curbside(hatchback, window(0, 0, :north), prop(:lamp, -1, 2)),
      bass: bass(2, 4, :west),
      riders: [
        person(hatchback, :cleo, 'G', "GEC"),
        person(hatchback, :otis, 'B', "AED"),
        person(hatchback, :hazel, 'E', "AGE"),
        bag(:snare, seat(hatchback, 'C'), [:cleo]),
        bag(:horn, seat(hatchback, 'F'), [:cleo, :hazel]),
      ],
    },
  },
  Gig {
    title: "Everyone's a Critic",
    tip: "When the bass touches several riders at once, the one who's highest on the list moves first.",
    farewell: "Percy calls the ride “ambitious, if crowded.”",
    par: 17,
    level: Level {
      street: curbside(van, window(1, 0, :north), prop(:mailbox, 5, 5)),
      bass: bass(-1, 4, :west),
      riders: [
        person(van, :cleo, 'D', "DBG"),
        person(van, :otis, 'B', "AEH"),
        person(van, :hazel, 'F', "FG"),
        person(van, :morty, 'E', "DBE"),
        person(van, :percy, 'G', "FDC"),
        bag(:charts, seat(van, 'A'), [:hazel]),
        bag(:snare, seat(van, 'I'), [:cleo, :otis]),
        bag(:cat, seat(van, 'H'), [:hazel, :morty]),
      ],
    },
  },
  Gig {
    title: "Musical Chairs",
    tip: "Every seat is taken, and two of the bags have their eye on the same lap.",
    farewell: "Nana says that it was roomier in 1959, and that she was the bassist.",
    par: 20,
    level: Level {
      street: curbside(hackney, window(2, 2, :south), prop(:lamp, 4, 5)),
      bass: bass(3, 4, :west),
      riders: [
        person(hackney, :cleo, 'F', "DFA"),
        person(hackney, :otis, 'A', "FDB"),
        person(hackney, :hazel, 'C', "EAG"),
        person(hackney, :dot, 'E', "EBH"),
        person(hackney, :nana, 'G', "GDB"),
        bag(:cat, seat(hackney, 'D'), [:nana]),
        bag(:horn, seat(hackney, 'B'), [:hazel, :cleo]),
        bag(:cake, seat(hackney, 'H'), [:hazel]),
      ],
    },
  },
  Gig {
    title: "'Round Midnight",
    tip: "It's the last set, and everybody's coming.",
    farewell: "You arrive on foot, four minutes ahead of the cab.",
    par: 24,
    level: Level {
      street: curbside(van, window(3, 2, :south), prop(:hydrant, -1, 5)),
      bass: bass(1, 5, :west),
      riders: [
        person(van, :cleo, 'H', "DGB"),
        person(van, :otis, 'G', "HIC"),
        person(van, :hazel, 'B', "DEA"),
        person(van, :dot, 'D', "EIB"),
        person(van, :morty, 'E', "IDH"),
        person(van, :junior, 'I', "@HGD"),
        bag(:snare, seat(van, 'F'), [:morty]),
        bag(:cake, :spot(Cell { x: 1, y: 1 }), [:otis]),
        bag(:horn, seat(van, 'C'), [:otis, :hazel]),
        bag(:cat, seat(van, 'A'), [:cleo, :junior]),
      ],
    },
  },
]

pub fn curbside(cab: Cab, open_window: Edge, furniture: Prop) -> Street {
  Street { area: play_area(cab), cab, window: open_window, props: [furniture] }
}

// There's a lane beside the cab for the neck, three rows of sidewalk, and room behind a tailgate.
pub fn play_area(cab: Cab) -> Area {
  (west, east) = if cab.has_trunk { (-2, 2) } else { (-3, 1) }
  Area {
    from: Cell { x: west, y: -1 },
    to: Cell { x: cab.cabin.to.x + east, y: cab.cabin.to.y + 3 },
  }
}

fn window(x: Int, y: Int, side: Side) -> Edge { Cell { x, y }.edge(side) }

fn prop(fixture: Fixture, x: Int, y: Int) -> Prop { Prop { fixture, cell: Cell { x, y } } }

fn bass(x: Int, y: Int, heading: Side) -> Bass { Bass { middle: Cell { x, y }, heading } }

// `@` is the driver's seat.
fn seat(cab: Cab, letter: Char) -> Place {
  if letter == '@' { return :spot(cab.driver) }
  found = cab.seats.first_where(seat => seat.letter == letter) else panic("no seat {letter}")
  :spot(found.cell)
}

fn person(cab: Cab, who: Who, start: Char, wishes: Str) -> Rider {
  Rider {
    who,
    start: seat(cab, start),
    wishes: wishes.chars.list().map(letter => seat(cab, letter)),
  }
}

fn bag(who: Who, start: Place, laps: [Who]) -> Rider {
  Rider { who, start, wishes: laps.map(owner => Place.lap(owner)) }
}
