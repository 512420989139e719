// A gig's button in the set list.
import storage
import ../gigs { Gig }
import ../progress
import ../session
import ./star_row { Stars }

pub view Ticket(name: Str, gig: Gig, on.pick) {
  var kept_moves = progress.kept_game(gig).moves()
  live other_tabs = storage.watch(
    progress.moves_key(gig.id()),
    on.outside_change: @kept_moves = progress.kept_game(gig).moves(),
  )

  live is_current = gig.id() == session.gig.id()
  live moves_in = if session.is_playing(gig.id()) { session.game.moves() } else { @kept_moves }

  fn pick() {
    session.pick(gig)
    on.pick()
  }

  <button class="plain ticket" aria-current={@is_current} autofocus={@is_current} on.click={pick()}>
    <b class="gig-title">{name}</b>
    <Stars count={progress.stars_for(gig)}/>
    <small>
      if progress.best(gig) is some(best) { "Best {best} · " }
      "Par {gig.par}"
    </small>
    if @moves_in > 0 {
      <span class="under-way">"{@moves_in.with_noun("move", "moves")} in"</span>
    }
  </button>
}

// The ticket of a booked gig that has no par, or none yet.
pub view Unrated(title: Str, is_pending: Bool, on.pick) {
  <button class="plain ticket" disabled={not is_pending} on.click={on.pick()}>
    <b class="gig-title">{title}</b>
    <Stars count={0}/>
    <small>
      if is_pending { "Working out the par…" } else { "Can't be finished" }
    </small>
  </button>
}
