// The list of riders, with each one's order of preference.
import ../rules/bass { Motion }
import ../rules/cast { Place, Rider }
import ../rules/choices { closure }
import ../rules/shuffle { Snag }
import ../scene/figures { Portrait, SeatMark }
import ../session
import ../words { excuse, place_name }

pub view Riders() {
  <section class="riders" aria-labelledby="riders-title">
    <h3 id="riders-title">"When nudged, they try"</h3>
    <ul>
      for index, rider in session.game.level.riders { <Row index={index} rider={rider}/> }
    </ul>
  </section>
}

view Row(index: Int, rider: Rider) {
  live place = session.game.position.places[index]

  <li
    class="who-{rider.who.name}"
    class.singled-out={session.singled_out == index}
    on.pointerenter={session.single_out(index)}
    on.pointerleave={if not event.touch { session.single_out(none) }}
  >
    <Portrait who={rider.who}/>
    <div class="name">
      <b>{rider.who.label}</b>
      <small>{place_name(session.game.level.street.cab, @place)}</small>
    </div>
    <ol>
      for rank, wish in rider.wishes key rank { <Wish wish={wish} snag={snag_now(index, wish)}/> }
    </ol>
  </li>
}

view Wish(wish: Place, snag: Snag?) {
  cab = session.game.level.street.cab

  <li class="wish" class.closed={snag is not none} class.current={snag == :own_place}>
    <span class="chip" aria-hidden="true">
      match wish {
        :lap(owner) => <Portrait who={owner}/>
        :spot(cell) => <svg viewBox="-12 -12 24 24"><SeatMark cab={cab} cell={cell}/></svg>
      }
    </span>
    <span class="sr-only">
      {place_name(cab, wish)}
      if snag is some(reason) { " ({excuse(reason)})" }
    </span>
  </li>
}

fn snag_now(rider: Int, wish: Place) -> Snag? {
  closure(session.game.level, session.game.position, planned_motion(), rider, wish)
}

// The motion that's being previewed, unless an obstacle stops it before anyone is nudged.
fn planned_motion() -> Motion? {
  trial = try session.preview
  if trial.move is :carry(motion) and trial.outcome is not :blocked(_) { motion } else { none }
}
