// The part of the set list that has the player's own gigs.
import icons { Icon }
import widgets/toasts
import ../address
import ../book { Entry }
import ../booking/par { gig_of }
import ../desk
import ../draft
import ../opening
import ../par_cache
import ../session
import ./ticket { Ticket, Unrated }

pub view YourGigs(on.close) {
  <section class="your-gigs" aria-labelledby="your-gigs-title" tabindex="-1">
    <header>
      <h3 id="your-gigs-title">"Your gigs"</h3>
      <button class="primary" on.click={draft.begin(session.gig)}>
        <Icon name={icons.plus}/>"Book a gig"
      </button>
    </header>
    if book.entries.is_empty() {
      <p class="muted">"You have none yet. Book one, or open a friend's link."</p>
    }
    <ul>
      for entry in book.entries { <Booked entry={entry} on.close={on.close()}/> }
    </ul>
  </section>
}

view Booked(entry: Entry, on.close) {
  live title = entry.booking.title
  live rating = par_cache.rating_of(entry.booking.puzzle)

  // The link, if the browser wouldn't copy it.
  var uncopied: Text? = none

  task find_par { _ = await par_cache.work_out(entry.booking.puzzle) }

  action copy_link() {
    skip if running

    link = address.full_link(entry.booking)
    @uncopied = if await Clipboard.write(link) { none } else { link }
    if @uncopied is none { toasts.show("The link is copied.", kind: :success) }
  }

  <li>
    if @rating is some(:playable(playable)) {
      <Ticket key={entry.id} name={@title} gig={gig_of(@title, playable)} on.pick={on.close()}/>
    } else {
      <Unrated
        title={@title}
        is_pending={@rating is none}
        on.pick={
          opening.open_when_rated(entry.booking)
          on.close()
        }
      />
    }
    <div class="actions" role="group" aria-label={@title}>
      <button class="ghost small" on.click={copy_link()}>
        <Icon name={icons.link}/>"Copy link"
      </button>
      <button class="ghost small" on.click={draft.revise(entry)}>"Edit"</button>
      <button class="ghost small" on.click={desk.ask_to_delete(entry)}>"Delete"</button>
    </div>
    if @uncopied is some(link) {
      <label>"Copy this link by hand" <input readonly autofocus value={link}/></label>
    }
  </li>
}
