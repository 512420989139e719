import ./gigs { gigs }
import ./panels/caption { Caption }
import ./panels/controls { Controls }
import ./panels/riders { Riders }
import ./scene/board { Board }
import ./session

view Page() {
  <div class="page dark">
    <header class="masthead">
      <h1>"Double Bass, " <small>"Small Taxi"</small></h1>
    </header>
    <Billing/>
    <main class="stage"><div class="scene"><Board key={session.gig_index}/></div><Caption/></main>
    <Controls/>
    <Riders/>
  </div>
}

view Billing() {
  <section class="billing" aria-label="This gig">
    <hgroup>
      <p>"Gig {session.gig_index + 1} of {gigs.size}"</p>
      <h2>{session.gig.title}</h2>
    </hgroup>
    <dl class="meter">
      <div><dt>"Moves"</dt><dd>"{session.game.moves()}"</dd></div>
      <div><dt>"Par"</dt><dd>"{session.gig.par}"</dd></div>
    </dl>
    <p class="tip">{session.gig.tip}</p>
  </section>
}
