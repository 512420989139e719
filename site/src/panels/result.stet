// The card that comes up when the cab pulls away.
import ../gigs { Gig, gigs }
import ../progress
import ../rules/scores { stars }
import ../session
import ./star_row { Stars }

pub view Result(on.browse) {
  live moves = session.game.moves()
  live earned = stars(@moves, session.gig.par)
  live next: Gig? = if session.gig_index is some(index) { gigs.get(index + 1) } else { none }

  <section class="result" aria-label="Result">
    <Stars count={@earned}/>
    <h2>{verdict(@earned)}</h2>
    <p class="score">
      "{@moves} moves, with a par of {session.gig.par}."
      if progress.best(session.gig) is some(best) and best < @moves { " Your best is {best}." }
    </p>
    <p class="farewell">{session.gig.farewell}</p>
    <div class="row">
      <button on.click={session.restart()}>"Play it again"</button>
      <button
        class="primary"
        autofocus
        on.click={if @next is some(gig) { session.start(gig) } else { on.browse() }}
      >
        if @next is none { "See the set list" } else { "Next gig" }
      </button>
    </div>
  </section>
}

table verdict(stars: Int) -> Str {
  3    => "Right on the downbeat"
  2    => "Fashionably late"
  else => "In time for the encore"
}
