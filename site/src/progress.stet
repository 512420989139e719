// The scores and the gigs that are under way, which are kept in the browser.
import page { Storage }
import storage
import ./gigs { Gig, gigs }
import ./rules/game { Game }
import ./rules/scores { Scores, stars }
import ./rules/shorthand { resume, spell }

// This has the id of the gig on the screen, unless that's just been finished.
const on_screen_key = "gig"

live saved = storage.slot("scores", Scores {})

// Moves that the browser wouldn't save, by their gig's id. They last until a reload.
var unsaved = Map<Text, Text>()

pub live has_unsaved_moves = not @unsaved.is_empty()

pub live total_stars = gigs.sum(gig => stars_for(gig))

pub fn best(gig: Gig) -> Int? { @saved.value.best.get(gig.id()) }

pub fn stars_for(gig: Gig) -> Int { best(gig).map(moves => stars(moves, gig.par)) else 0 }

fn first_unfinished() -> Gig { gigs.first_where(gig => best(gig) is none) else gigs[0] }

pub fn record(gig: Gig, game: Game) {
  proved require game.is_won()

  moves = game.moves()
  @saved.change(it => it.record(gig.id(), moves))
}

// Each gig has a key of its own, so that neither damage nor another tab's save can touch the rest.
pub fn moves_key(gig: Gig) -> Text { "moves/{gig.id()}" }

pub fn kept_game(gig: Gig) -> Game {
  if @unsaved.get(gig.id()) is some(letters) { return resume(gig.level, letters) }
  resume(gig.level, Storage.get(:local, moves_key(gig)) else "")
}

// This replaces what any tab has kept of the gig, so it's only for a game that has just changed.
pub fn keep(gig: Gig, game: Game) {
  letters = if game.is_won() { "" } else { spell(game) }
  if Storage.set(:local, moves_key(gig), if letters.is_empty() { none } else { letters }) {
    _ = @unsaved.swap_remove(gig.id())
  } else {
    @unsaved[gig.id()] = letters
  }

  note_on_screen(gig, game)
}

pub fn note_on_screen(gig: Gig, game: Game) {
  _ = Storage.set(:local, on_screen_key, if game.is_won() { none } else { gig.id() })
}

pub fn opening_gig() -> Gig {
  id = Storage.get(:local, on_screen_key)
  gigs.first_where(gig => gig.id() == id) else first_unfinished()
}
