// Everyone in the cab, and the labels that say where they'd go.
import ../rules/cab { Cab }
import ../rules/cast { Place, Rider }
import ../rules/grid { Cell }
import ../session
import ../tune { hop_ms }
import ./figures { Driver, Figure, SeatMark }
import ./geometry { Point, center, locate }

pub view Crowd() {
  live level = session.game.level

  <Occupied cab={@level.street.cab} folded={session.game.position.folded}>
    for index, rider in @level.riders { <Seated index={index} rider={rider}/> }
  </Occupied>
}

// Everyone in their starting place, for a gig that isn't being played.
pub view StartingCrowd(cab: Cab, riders: [Rider]) {
  <Occupied cab={cab} folded={[]}>
    for rider in riders {
      at = locate(rider.start, riders, riders.map(it => it.start))
      <StartingRider cab={cab} rider={rider} at={at}/>
    }
  </Occupied>
}

pub view StartingRider(cab: Cab, rider: Rider, at: Point) {
  <g class="rider who-{rider.who.name}" transform="translate({at.x} {at.y})">
    <g class="bounce"><Figure who={rider.who}/></g>
    if not rider.wishes.is_empty() { <WishTag cab={cab} wishes={rider.wishes}/> }
  </g>
}

// The driver, then the riders, and the seats' letters over them.
view Occupied(cab: Cab, folded: [Cell], children: view()) {
  live wheel = center(cab.driver)

  <g class="driver" transform="translate({@wheel.x} {@wheel.y})"><Driver/></g>
  children()
  for seat in cab.seats {
    at = center(seat.cell)
    <g
      class="letter"
      class.down={folded.has(seat.cell)}
      transform="translate({at.x + 34.0} {at.y - 34.0})"
    >
      <rect x="-12" y="-12" width="24" height="24" rx="7"/>
      <text>"{seat.letter}"</text>
    </g>
  }
}

view Seated(index: Int, rider: Rider) {
  live places = session.game.position.places
  live at = locate(@places[index], session.game.level.riders, @places)
  live is_on_lap = @places[index] is :lap(_)
  live turn = turn_to_move(index, @places[index])

  <g
    class="rider who-{rider.who.name}"
    class.on-lap={@is_on_lap}
    style.transform="translate({@at.x}px, {@at.y}px)"
    class.hopping={@turn is not none}
    style.--delay="{(@turn else 0) * hop_ms}ms"
    on.pointerenter={session.single_out(index)}
    on.pointerleave={if not event.touch { session.single_out(none) }}
  >
    <g class="size">
      <g class="bounce" key={if @turn is none { 0 } else { session.revision }}>
        <Figure who={rider.who} is_worried={session.shown?.stuck_rider() == index}/>
      </g>
      if not @is_on_lap {
        <WishTag cab={session.game.level.street.cab} wishes={rider.wishes}/>
      }
    </g>
  </g>
}

// How many hops of the latest move come before this rider's. A bag on a lap moves with its holder.
fn turn_to_move(index: Int, place: Place) -> Int? {
  :done(_, hops) = (try session.latest).outcome else return none
  riders = session.game.level.riders
  hops.find_last_where(hop => hop.rider == index or place == :lap(riders[hop.rider].who))
}

// A rider's preferences in small: seats by their letters, and laps by their owners' names. An
// initial could be taken for a seat, and a face is too small to make out here.
view WishTag(cab: Cab, wishes: [Place]) {
  widths = wishes.map(wish => mark_width(wish))
  width = widths.sum()

  <g class="tag" transform="translate({-width / 2.0} 36)">
    <rect x="-5" y="-10" width={width + 10.0} height="20" rx="10"/>
    for rank, wish in wishes key rank {
      x = widths[..rank].sum() + widths[rank] / 2.0
      match wish {
        :lap(owner) => <g class="lap who-{owner.name}" transform="translate({x} 0)">
          <rect x={1.0 - widths[rank] / 2.0} y="-8" width={widths[rank] - 2.0} height="16" rx="6"/>
          <text textLength={widths[rank] - 7.0} lengthAdjust="spacingAndGlyphs">{owner.label}</text>
        </g>
        :spot(cell) => <g transform="translate({x} 0)">
          <SeatMark cab={cab} cell={cell}/>
        </g>
      }
    }
  </g>
}

fn mark_width(wish: Place) -> F64 {
  if wish is :lap(owner) { 7.0 + 7.0 * F64(owner.label.size) } else { 17.0 }
}

// Numbers the places that one rider would like, in their order.
pub view Ranking(rider: Rider) {
  for rank, wish in rider.wishes key rank {
    at = locate(wish, session.game.level.riders, session.game.position.places)
    <g class="rank who-{rider.who.name}" transform="translate({at.x} {at.y})">
      if wish is :spot(_) {
        <rect x="-46" y="-46" width="92" height="92" rx="14"/>
        <g transform="translate(-31 -31)"><circle r="17"/><text>"{rank + 1}"</text></g>
      } else {
        <circle r="17"/>
        <text>"{rank + 1}"</text>
      }
    </g>
  }
}
