// The list of every gig: the twelve, and then the player's own.
import icons { Icon }
import widgets/dialog
import ../gigs { gigs }
import ../progress
import ./booked { YourGigs }
import ./ticket { Ticket }

pub view SetList(on.close) {
  <dialog.Dialog class="set-list" aria-label="Set list" on.close={on.close()}>
    <header class="dialog-title">
      <h2>"Set list"</h2>
      <p class="total">"{progress.total_stars} of {3 * gigs.size} stars"</p>
      <button class="ghost icon" aria-label="Close" on.click={on.close()}>
        <Icon name={icons.x}/>
      </button>
    </header>
    <ol>
      for index, gig in gigs key gig.id() {
        <li><Ticket name="{index + 1}. {gig.title}" gig={gig} on.pick={on.close()}/></li>
      }
    </ol>
    <YourGigs on.close={on.close()}/>
  </dialog.Dialog>
}
