// The scores, which are kept in the browser.
import storage
import ./gigs { Gig, gigs }
import ./rules/scores { Scores, stars }

live saved = storage.slot("scores", Scores {})

pub live total_stars = gigs.sum(gig => stars_for(gig))

pub fn best(gig: Gig) -> Int? { @saved.value.best.get(gig.title) }

pub fn stars_for(gig: Gig) -> Int { best(gig).map(moves => stars(moves, gig.par)) else 0 }

pub fn first_unfinished() -> Int { gigs.find_where(gig => best(gig) is none) else 0 }

pub fn record(gig: Gig, moves: Int) { @saved.change(it => it.record(gig.title, moves)) }
