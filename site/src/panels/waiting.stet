// What shows while a booked gig's par is being worked out, before it opens.
import ../opening

pub view Waiting(title: Str) {
  <main class="waiting">
    <h2 class="gig-title">{title}</h2>
    <p role="status">"Working out the par…"</p>
    <button on.click={opening.stop_waiting()}>"Cancel"</button>
  </main>
}
