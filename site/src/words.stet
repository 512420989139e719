// What the page calls things, and how it tells what a move did.
import ./booking/flaws { Flaw, longest_title }
import ./booking/puzzle { Model, Window, most_choices }
import ./rules/bass { Motion }
import ./rules/cab { Cab, Door }
import ./rules/cast { Place, Who }
import ./rules/grid { Side }
import ./rules/level { Level, Position }
import ./rules/moves { Trial, push_of }
import ./rules/shuffle { Hop, Snag, snag }
import ./rules/solver { Advice }
import ./rules/street { Obstacle }

pub fn place_name(cab: Cab, place: Place) -> Text {
  match place {
    :lap(owner) => "{owner.label}'s lap"
    :spot(cell) if cab.seat_at(cell) is some(seat) => "seat {seat.letter}"
    :spot(cell) if cell == cab.driver => "the driver's seat"
    :spot(_) => "the floor"
  }
}

pub table excuse(snag: Snag) -> Str {
  :driver     => "the driver never moves"
  :own_place  => "already there"
  :bass       => "under the bass"
  :folded     => "folded"
  :just_taken => "just taken"
  :full_lap   => "full"
}

pub table direction(side: Side) -> Str {
  :north => "up"
  :east  => "right"
  :south => "down"
  :west  => "left"
}

// A motion as an order, such as "slide up".
pub fn motion_name(motion: Motion) -> Text {
  match motion {
    :slide(side) => "slide {direction(side)}"
    :pivot(turn) => "pivot {turn.name}"
  }
}

pub fn advice_text(advice: Advice, position: Position) -> Text {
  match advice {
    :route(moves) => {
      order = match moves[0] {
        :carry(motion) => capitalized(motion_name(motion))
        :swing(door) => if position.open.has(door) {
          "Shut the {door.name}"
        } else {
          "Open the {door.name}"
        }
      }

      "{order}. You can finish in {moves.size.with_noun("move", "moves")}."
    }
    :undo(_) => "There's no way to finish from here."
    :unsolvable => "This one can't be done."
  }
}

pub fn undo_offer(moves: Int) -> Text {
  "Undo can bring back the {moves.with_noun("move", "moves")} that Restart cleared."
}

pub fn narrate(level: Level, trial: Trial) -> Text {
  match (trial.move, trial.outcome) {
    (_, :blocked(obstacle)) => complaint(obstacle)
    (:swing(door), :done(after, _)) => door_news(level, door, after)
    (:swing(door), _) => "The bass is in the way of the {door.name}."
    (:carry(motion), :done(after, hops)) => {
      sentences = hop_news(level, hops) + fold_news(level.street.cab, trial.before, after)
      if sentences.is_empty() { "You {motion_name(motion)}." } else { sentences.join(" ") }
    }
    (:carry(motion), _) => stuck_news(level, motion, trial)
  }
}

fn complaint(obstacle: Obstacle) -> Text {
  match obstacle {
    :out_of_reach => "That's as far as you can lug it."
    :driver => "The driver never moves."
    :bodywork => "Clunk. The side of the cab is in the way."
    :prop(fixture) => "Clunk. The {fixture.label} is in the way."
    :door => "Clunk. A door is in the way."
    :window => "Only the neck fits through the window, and only straight in or out."
    :seatback => "That seatback doesn't fold. Only the striped ones do."
  }
}

fn door_news(level: Level, door: Door, after: Position) -> Text {
  if after.open.has(door) { return "The {door.name} opens." }
  if level.is_solved(after) { return "The {door.name} shuts, and you're off!" }
  if after.open.is_empty() { return "Every door is shut, but the bass is still outside." }
  "The {door.name} shuts."
}

// The people share one sentence, and each bag gets its own.
fn hop_news(level: Level, hops: [Hop]) -> List<Text> {
  var people = List<Text>(), bags = List<Text>()
  for hop in hops {
    who = level.riders[hop.rider].who
    place = place_name(level.street.cab, hop.to)
    if who.is_bag {
      bags.push("{subject(who)} goes on {place}.")
    } else {
      verb = if people.is_empty() { "scoots to" } else { "to" }
      people.push("{who.label} {verb} {place}")
    }
  }

  if people.is_empty() { bags } else { ["{listing(people)}."] + bags }
}

fn fold_news(cab: Cab, before: Position, after: Position) -> List<Text> {
  folding =
    cab.seats.filter(seat => after.folded.has(seat.cell) and not before.folded.has(seat.cell))
  folding.map(seat => "Seat {seat.letter} folds.")
}

fn stuck_news(level: Level, motion: Motion, trial: Trial) -> Text {
  :stuck(index, hops) = trial.outcome else panic("only a door can be held up by the bass")
  push = push_of(level.street, trial.before, motion)
  rider = level.riders[index]
  reasons = rider.wishes.filter_map(wish => {
    reason = try snag(index, wish, trial.before.places, push, hops)
    name = place_name(level.street.cab, wish)
    match reason {
      :own_place => none
      :driver => some("the driver never moves")
      :just_taken => some("{name} was just taken")
      else => some("{name} is {excuse(reason)}")
    }
  })

  why = if reasons.is_empty() { "there's no other choice" } else { listing(reasons) }
  "{subject(rider.who)} has nowhere to go: {why}. So nobody moves."
}

pub fn flaw_text(cab: Cab, flaw: Flaw) -> Text {
  match flaw {
    :no_title => "The gig needs a title."
    :long_title => "The title has more than {longest_title} characters."
    :title_of_several_lines => "The title has more than one line."
    :wrong_window => "That window doesn't roll down."
    :furniture_off_sidewalk => "The street furniture isn't on the sidewalk."
    :furniture_in_swing => "A door would swing through the street furniture."
    :bass_off_sidewalk => "The bass isn't wholly on the sidewalk."
    :bass_on_furniture => "The bass is on the street furniture."
    :bass_across_door => "The bass lies across an open door."
    :rides_twice(who) => "{subject(who)} rides twice."
    :wrong_start(who, place) => "{subject(who)} can't start {at_place(cab, place)}."
    :shared_start(first, second, place) =>
      "{subject(first)} and {mention(second)} both start {at_place(cab, place)}."
    :no_choice(who) => "{subject(who)} needs a choice."
    :too_many_choices(who) => "{subject(who)} has more than {most_choices(who)} choices."
    :repeated_choice(who) => "{subject(who)} has the same choice twice."
    :wrong_choice(who) if who.is_bag => "{subject(who)} can only choose laps of people aboard."
    :wrong_choice(who) => "{subject(who)} can only choose this cab's seats, or the wheel."
  }
}

pub fn no_room_text(left_out: [Who]) -> Text {
  "This cab has no room for {listing(left_out.map(mention))}."
}

pub fn trade_text(mover: Who, partner: Who) -> Text {
  "{subject(mover)} and {mention(partner)} traded places."
}

pub fn double_text(title: Str) -> Text { "You already have this gig, as “{title}”." }

pub fn window_name(model: Model, window: Window) -> Text {
  if model.door_with(window) is some(door) { return "In the {door.name}" }
  side = if window.side is :north { "Far side" } else { "Curb side" }
  "{side}, by {place_name(model.cab(), :spot(window.cell))}"
}

// The bare floor is told apart by the seat that's behind it.
pub fn start_name(cab: Cab, place: Place) -> Text {
  if place is :spot(cell) and cab.seat_at(cell) is none {
    return "Floor by {choice_name(cab, :spot(cell.toward(:west)))}"
  }

  capitalized(place_name(cab, place))
}

pub fn choice_name(cab: Cab, place: Place) -> Text {
  match place {
    :lap(owner) => owner.label
    :spot(cell) => if cab.seat_at(cell) is some(seat) { "{seat.letter}" } else { "Wheel" }
  }
}

fn at_place(cab: Cab, place: Place) -> Text {
  match place {
    :spot(cell) if not cab.cabin.has(cell) => "outside the cab"
    :spot(cell) if cell == cab.driver or cab.seat_at(cell) is not none =>
      "in {place_name(cab, place)}"
    else => "on {place_name(cab, place)}"
  }
}

fn subject(who: Who) -> Text { capitalized(mention(who)) }

fn mention(who: Who) -> Text {
  if who.is_bag { "the {who.label.lower_ascii()}" } else { who.label }
}

pub fn capitalized(words: Str) -> Text { words[..1].upper_ascii() + words[1..] }

fn listing(items: [Text]) -> Text {
  if items.size < 2 { return items.join("") }
  "{items[..items.size - 1].join(", ")} and {items[items.size - 1]}"
}
