import random
import ../gigs { gigs }
import ../helpers/playing { moves_of }

fn played(level: Level, route: Str) -> Game {
  var game = Game(level)
  for move in moves_of(level, route) { _ = game.play(move) }
  game
}

test "each kind of move is saved as its letter, and comes back from it" {
  level = gigs[1].level
  game = played(level, "12<>WSEN")
  expect game.moves() == 8 and spell(game) == "12<>WSEN"
  expect resume(level, "12<>WSEN") == game
}

test "a move that was canceled or undone isn't saved" {
  var game = played(gigs[0].level, "WE>EN")
  expect spell(game) == "E>N"
  game.undo()
  expect spell(game) == "E>"
}

test "a gig starts afresh from letters that can't be read, can't be made or finish it" {
  level = gigs[0].level
  letters = each("", "E>x", "e", "E ", "É", "0", "E2", "W", "E>EN", "E>1", "E>NNN1", "E>NNN11")
  expect resume(level, letters) == Game(level)
}

test "every gig has a digit for each of its doors" {
  expect gigs.all(gig => gig.level.street.cab.doors.size <= 9)
}

test "a game comes back exactly, wherever moves and undos have led" (seed: u32) {
  var rng = random.new(seed)
  level = gigs[rng.below(gigs.size)].level
  moves = every_move(level)
  var game = Game(level)
  for _ in 0..40 {
    if rng.below(5) == 0 { game.undo() } else { _ = game.play(moves[rng.below(moves.size)]) }
    if game.is_won() { game.undo() }
    expect resume(level, spell(game)) == game
  }
}
