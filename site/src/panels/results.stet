// The card that comes up when the cab pulls away, and the set list of every gig.
import icons { Icon }
import storage
import widgets/dialog
import ../gigs { Gig, gigs }
import ../progress
import ../rules/scores { stars }
import ../session
import ./booked { YourGigs }

pub view Result(on.browse) {
  live moves = session.game.moves()
  live earned = stars(@moves, session.gig.par)
  live next: Gig? = if session.gig_index is some(index) { gigs.get(index + 1) } else { none }

  <section class="result" aria-label="Result">
    <Stars count={@earned}/>
    <h2>{verdict(@earned)}</h2>
    <p class="score">
      "{@moves} moves, with a par of {session.gig.par}."
      if progress.best(session.gig) is some(best) and best < @moves { " Your best is {best}." }
    </p>
    <p class="farewell">{session.gig.farewell}</p>
    <div class="row">
      <button on.click={session.restart()}>"Play it again"</button>
      <button
        class="primary"
        autofocus
        on.click={if @next is some(gig) { session.start(gig) } else { on.browse() }}
      >
        if @next is none { "See the set list" } else { "Next gig" }
      </button>
    </div>
  </section>
}

table verdict(stars: Int) -> Str {
  3    => "Right on the downbeat"
  2    => "Fashionably late"
  else => "In time for the encore"
}

pub view SetList(on.close) {
  <dialog.Dialog class="set-list" aria-label="Set list" on.close={on.close()}>
    <header class="dialog-title">
      <h2>"Set list"</h2>
      <p class="total">"{progress.total_stars} of {3 * gigs.size} stars"</p>
      <button class="ghost icon" aria-label="Close" on.click={on.close()}>
        <Icon name={icons.x}/>
      </button>
    </header>
    <ol>
      for index, gig in gigs {
        <li><Ticket name="{index + 1}. {gig.title}" gig={gig} on.pick={on.close()}/></li>
      }
    </ol>
    <YourGigs on.close={on.close()}/>
  </dialog.Dialog>
}

pub view Ticket(name: Str, gig: Gig, on.pick) {
  var kept_moves = progress.kept_game(gig).moves()
  live other_tabs = storage.watch(
    progress.moves_key(gig.id()),
    on.outside_change: @kept_moves = progress.kept_game(gig).moves(),
  )

  live is_current = gig.id() == session.gig.id()
  live moves_in = if session.is_playing(gig.id()) { session.game.moves() } else { @kept_moves }

  fn pick() {
    session.pick(gig)
    on.pick()
  }

  <button class="plain ticket" aria-current={@is_current} autofocus={@is_current} on.click={pick()}>
    <b class="gig-title">{name}</b>
    <Stars count={progress.stars_for(gig)}/>
    <small>
      if progress.best(gig) is some(best) { "Best {best} · " }
      "Par {gig.par}"
    </small>
    if @moves_in > 0 {
      <span class="under-way">"{@moves_in.with_noun("move", "moves")} in"</span>
    }
  </button>
}

// The ticket of a booked gig that has no par, or none yet.
pub view Unrated(title: Str, is_pending: Bool, on.pick) {
  <button class="plain ticket" disabled={not is_pending} on.click={on.pick()}>
    <b class="gig-title">{title}</b>
    <Stars count={0}/>
    <small>
      if is_pending { "Working out the par…" } else { "Can't be finished" }
    </small>
  </button>
}

view Stars(count: Int) {
  <span class="stars" role="img" aria-label="{count} of 3 stars">
    for star in 0..3 {
      <span class.earned={star < count}><Icon name={icons.star}/></span>
    }
  </span>
}
