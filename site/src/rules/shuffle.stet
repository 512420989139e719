// Who scoots where when the bass comes through. Riders are numbered by their order in the level,
// and `places` says where each of them was before the move.
import ./cast { Place, Rider, are_distinct }
import ./grid { Cell }

// What one motion of the bass does to the cabin. Whoever is on a `touched` square has to move.
// `covered` is where the bass ends up, and `folded` has every seat that's down by then.
pub data Push { touched: List<Cell>, covered: List<Cell>, folded: List<Cell>, driver: Cell }

pub data Hop { key rider: Int, to: Place }

// The hops are in the order that they happen. If a rider is `stuck`, they're only what was tried.
pub data Shuffle { hops: List<Hop>, stuck: Int? = none }

// Why a place isn't available.
pub type Snag = driver | own_place | bass | folded | just_taken | full_lap

// What keeps a rider from a place, once the `earlier` hops have been made. A seat with someone in
// it is available as long as they haven't just moved there, and that's how a chain starts.
pub fn snag(rider: Int, place: Place, places: [Place], push: Push, earlier: [Hop]) -> Snag? {
  if place == :spot(push.driver) { return :driver }
  if place.is_among(push.covered) { return :bass }
  if place.is_among(push.folded) { return :folded }
  if places.get(rider) == place { return :own_place }
  if place is :lap(_) and (places.has(place) or is_taken(place, earlier)) { return :full_lap }
  if is_taken(place, earlier) { return :just_taken }
  none
}

fn is_taken(place: Place, hops: [Hop]) -> Bool { hops.any(hop => hop.to == place) }

fn has_moved(rider: Int, hops: [Hop]) -> Bool { hops.any(hop => hop.rider == rider) }

// A chain plays out to its end before the next rider whom the bass touched gets up.
fn next_to_move(places: [Place], push: Push, hops: [Hop]) -> Int? {
  for rider, place in places {
    if is_taken(place, hops) and not has_moved(rider, hops) { return rider }
  }

  for rider, place in places {
    if place.is_among(push.touched) and not has_moved(rider, hops) { return rider }
  }

  none
}

pub fn shuffle(riders: [Rider], places: [Place], push: Push) -> Shuffle {
  require riders.size == places.size

  // Whoever moves was nudged, moves once, and takes the first available place on their list.
  claim every i, hop in result.hops { is_fair(hop, riders, places, push, result.hops[..i]) }

  // It's called off only if someone who was nudged has nowhere to go.
  claim if result.stuck is some(rider) {
    must_move(rider, places, push, result.hops) and every wish in riders[rider].wishes {
      not is_available(rider, wish, places, push, result.hops)
    }
  }

  // Otherwise everyone who was nudged has moved.
  claim if result.stuck is none {
    every rider in 0..places.size { not must_move(rider, places, push, result.hops) }
  }

  // Everyone waits their turn, including a rider who then finds that there's nowhere to go.
  claim if are_distinct(places) {
    (every i, hop in result.hops { has_turn(hop.rider, places, push, result.hops[..i]) })
      and if result.stuck is some(rider) { has_turn(rider, places, push, result.hops) }
  }

  // A bag that's on a lap is never asked to move.
  claim every hop in result.hops { places[hop.rider] is :spot(_) }

  // No chain goes round for ever.
  claim terminates

  var hops = List<Hop>()
  while next_to_move(places, push, hops) is some(rider) {
    invariant every i, hop in hops { is_fair(hop, riders, places, push, hops[..i]) }

    // Only the latest hop can have left someone without a seat.
    invariant if are_distinct(places) {
      every other, place in places {
        if is_taken(place, hops) and not has_moved(other, hops) { is_bumped(other, places, hops) }
      }
    }

    decreases places.size - hops.size

    choice = riders[rider].wishes.first_where(wish => snag(rider, wish, places, push, hops) is none)
    to = choice else return Shuffle { hops, stuck: rider }
    hops.push(Hop { rider, to })

    // Nobody moves twice, so there can't be more hops than riders.
    proof pigeonhole_in_range(hops, hop => hop.rider, 0, places.size)
  }

  Shuffle { hops }
}

// Where everyone is once the hops have been made.
pub fn after_hops(places: [Place], hops: [Hop]) -> List<Place> {
  List.filled_by(
    places.size,
    rider => hops.first_where(hop => hop.rider == rider)?.to else places[rider],
  )
}

// The rest of this file says what the rules mean, in terms that share no code with the above.

// The rider hasn't moved yet, and either the bass touches them or someone has taken their place.
pub spec fn must_move(rider: Int, places: [Place], push: Push, earlier: [Hop]) -> Bool {
  0 <= rider < places.size
    and (every hop in earlier { hop.rider != rider })
    and ((any cell in push.touched { places[rider] == :spot(cell) })
      or (any hop in earlier { hop.to == places[rider] }))
}

// The latest hop landed on this rider, who hasn't moved yet.
spec fn is_bumped(rider: Int, places: [Place], earlier: [Hop]) -> Bool {
  0 <= rider < places.size
    and earlier.size > 0
    and earlier[earlier.size - 1].to == places[rider]
    and every hop in earlier { hop.rider != rider }
}

// Whoever was just bumped goes next. Once a chain has ended, it's whoever is highest on the list
// of those who still have to move.
pub spec fn has_turn(rider: Int, places: [Place], push: Push, earlier: [Hop]) -> Bool {
  if any other in 0..places.size { is_bumped(other, places, earlier) } {
    is_bumped(rider, places, earlier)
  } else {
    every other in 0..rider { not must_move(other, places, push, earlier) }
  }
}

pub spec fn is_available(
  rider: Int,
  place: Place,
  places: [Place],
  push: Push,
  earlier: [Hop],
) -> Bool {
  is_usable = match place {
    :spot(cell) => cell != push.driver and not push.covered.has(cell) and not push.folded.has(cell)
    :lap(_) => not places.has(place)
  }

  is_usable and place != places[rider] and every hop in earlier { hop.to != place }
}

pub spec fn is_fair(
  hop: Hop,
  riders: [Rider],
  places: [Place],
  push: Push,
  earlier: [Hop],
) -> Bool {
  must_move(hop.rider, places, push, earlier) and any rank, wish in riders[hop.rider].wishes {
    wish == hop.to
      and is_available(hop.rider, wish, places, push, earlier)
      and every better in riders[hop.rider].wishes[..rank] {
        not is_available(hop.rider, better, places, push, earlier)
      }
  }
}
