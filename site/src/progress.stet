// The scores and the gigs that are under way, which are kept in the browser.
import page { Storage }
import storage
import ./book
import ./gigs { Gig, gigs }
import ./rules/game { Game }
import ./rules/scores { Scores, stars }
import ./rules/shorthand { resume, spell }
import ./shelf

// This has the id of the gig on the screen, unless that's just been finished.
const on_screen_key = "gig"

const moves_prefix = "moves/"

live saved = storage.slot("scores", Scores {})

pub live has_unsaved_moves = shelf.holds_any_under(moves_prefix)

pub live total_stars = gigs.sum(gig => stars_for(gig))

pub fn best(gig: Gig) -> Int? { @saved.value.best.get(gig.id()) }

pub fn stars_for(gig: Gig) -> Int { best(gig).map(moves => stars(moves, gig.par)) else 0 }

pub fn first_unfinished() -> Gig { gigs.first_where(gig => best(gig) is none) else gigs[0] }

pub fn record(gig: Gig, game: Game) {
  proved require game.is_won()

  if is_gone(gig) { return }
  (id, moves) = (gig.id(), game.moves())
  @saved.change(it => it.record(id, moves))
}

// Another tab may replace or delete a booked gig while it's being played here.
fn is_gone(gig: Gig) -> Bool { gig.booked_as is some(id) and not book.still_has(id) }

// Removes a booked gig's best score and its moves.
pub fn forget(id: Str) {
  if @saved.value.best.has(id) { @saved.change(it => it.forget(id)) }
  shelf.remove(moves_key(id))
}

// Each gig has a key of its own, so that neither damage nor another tab's save can touch the rest.
pub fn moves_key(id: Str) -> Text { "{moves_prefix}{id}" }

pub fn kept_game(gig: Gig) -> Game { resume(gig.level, shelf.get(moves_key(gig.id())) else "") }

// This replaces what any tab has kept of the gig, so it's only for a game that has just changed.
pub fn keep(gig: Gig, game: Game) {
  if is_gone(gig) { return }
  letters = if game.is_won() { "" } else { spell(game) }
  _ = shelf.save_or_hold(moves_key(gig.id()), if letters.is_empty() { none } else { letters })
  note_on_screen(gig, game)
}

pub fn note_on_screen(gig: Gig, game: Game) {
  _ = Storage.set(:local, on_screen_key, if game.is_won() { none } else { gig.id() })
}

pub fn on_screen_id() -> Text? { Storage.get(:local, on_screen_key) }

// A booked gig opens later, once its par is known.
pub fn opening_gig() -> Gig {
  id = on_screen_id()
  gigs.first_where(gig => gig.id() == id) else first_unfinished()
}
