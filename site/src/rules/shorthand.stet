// A game's moves as they're saved, such as "NN<E1". Only moves are saved, and a game comes back by
// making them again, so nothing in storage can put it where play couldn't.
import ./game { Game, stop_at }
import ./level { Level }
import ./moves { Move }
import ./solver { every_move }

// Players' browsers hold these letters, so they mustn't change.
fn letter_for(level: Level, move: Move) -> u8 {
  match move {
    :carry(:slide(:north)) => 'N'
    :carry(:slide(:east)) => 'E'
    :carry(:slide(:south)) => 'S'
    :carry(:slide(:west)) => 'W'
    :carry(:pivot(:clockwise)) => '>'
    :carry(:pivot(:counterclockwise)) => '<'
    :swing(door) => u8('1' + (level.street.cab.doors.find(door) else panic("another cab's door")))
  }
}

fn move_for(level: Level, letter: u8) -> Move? {
  claim if result is some(move) {
    every_move(level).has(move) and letter_for(level, move) == letter
  }

  claim every move in every_move(level) {
    if level.street.cab.doors.size <= 9 and letter_for(level, move) == letter { result == move }
  }

  every_move(level).first_where(move => letter_for(level, move) == letter)
}

pub fn spell(game: Game) -> Text {
  claim is_spelling(game, result)

  var letters = ""
  for move in game.route { letters.push(letter_for(game.level, move)) }
  letters
}

// The game that some saved letters stand for. It's a fresh one if a letter isn't a move, if a move
// can't be made, or if they finish the gig.
pub fn resume(level: Level, letters: Str) -> Game {
  claim identical(result.level, level)

  // Whatever was saved, the player gets all of it or none, and never a finish that they didn't
  // play.
  claim result.route.is_empty() or (is_under_way(result) and is_spelling(result, letters))

  // A game that was left under way comes back exactly, with all that Undo needs.
  claim every left: Game {
    if is_saved_as(left, level, letters) { result == left }
  }

  var game = Game(level)
  for made, letter in letters.bytes {
    invariant identical(game.level, level) and is_under_way(game)
    invariant is_spelling(game, letters.bytes[..made])
    invariant every left: Game {
      if is_saved_as(left, level, letters) {
        game.route == left.route[..made]
          and game.past == left.past[..made]
          and game.position == stop_at(left.past, left.position, made)
      }
    }

    move = move_for(level, letter) else return Game(level)
    if game.play(move) is not :done(_, _) or game.is_won() { return Game(level) }
  }

  game
}

// With more doors than there are digits, one could be taken for a pivot.
spec fn is_saved_as(game: Game, level: Level, letters: [u8]) -> Bool {
  identical(game.level, level)
    and level.street.cab.doors.size <= 9
    and is_under_way(game)
    and is_spelling(game, letters)
}

spec fn is_spelling(game: Game, letters: [u8]) -> Bool {
  letters.size == game.route.size
    and every i, move in game.route { letters[i] == letter_for(game.level, move) }
}

// Each move is one that the player is offered, and none of them finished the gig.
spec fn is_under_way(game: Game) -> Bool {
  every i, move in game.route {
    every_move(game.level).has(move)
      and not game.level.is_solved(stop_at(game.past, game.position, i + 1))
  }
}
