// One try at a level. Its fields can only be changed here, so no handler can break the rules.
import ./level { Level, Position, has_own_doors, is_clear, is_seated, stays_put }
import ./moves { Move, Outcome, attempt }

// `route` has the moves so far, and `past` has the position before each of them.
pub type Game {
  pub readonly level: Level,
  pub readonly position: Position,
  pub readonly past: List<Position>,
  pub readonly route: List<Move>,
}
  // Making the route's moves from the level's start leads through the past to the position.
  claim @route.size == @past.size and stop_at(@past, @position, 0) == @level.start()
  claim every i, move in @route {
    @past[i].places.size == @level.riders.size
      and attempt(@level, @past[i], move) is :done(after, _)
      and after == stop_at(@past, @position, i + 1)
  }

  claim is_clear(@level, @position) and is_seated(@level, @position)
  claim every earlier in @past { is_clear(@level, earlier) and is_seated(@level, earlier) }
  claim has_own_doors(@level, @position)
    and every earlier in @past { has_own_doors(@level, earlier) }

  // Nothing but Undo raises a seat, or takes a bag off a lap, however long ago it went there.
  claim every earlier in @past { stays_put(earlier, @position) }
  claim every i, later in @past {
    every earlier in @past[..i] { stays_put(earlier, later) }
  }

pub fn Game.new(take level: Level) -> Game {
  claim identical(result.level, old level) and result.past.is_empty()
  claim result.position == result.level.start()

  position = level.start()
  if not level.allows(position) { panic("this level starts by breaking the rules") }
  Game { level, position, past: [], route: [] }
}

pub fn Game.moves(self) -> Int { @past.size }

pub fn Game.is_won(self) -> Bool { @level.is_solved(@position) }

// What a move would do, without making it.
pub fn Game.preview(self, move: Move) -> Outcome { attempt(@level, @position, move) }

pub fn Game.play(edit self, move: Move) -> Outcome {
  // A move that's made counts once. One that's canceled changes nothing, and isn't counted.
  claim match result {
    :done(after, _) =>
      @position == after and @past == old @past + [old @position] and @route == old @route + [move]
    else => identical(self, old self)
  }

  claim identical(@level, old @level)
  claim result == attempt(@level, old @position, move)

  outcome = @preview(move)
  if outcome is :done(after, _) {
    @past.push(@position)
    @route.push(move)
    @position = after
  }

  outcome
}

pub fn Game.undo(edit self) {
  claim if (old @past).is_empty() {
    identical(self, old self)
  } else {
    old @past == @past + [@position] and @route.is_prefix_of(old @route)
  }

  claim identical(@level, old @level)

  if @past.pop() is some(earlier) { @position = earlier }
  _ = @route.pop()
}

// The position after the first `moves` moves of a game.
pub spec fn stop_at(past: [Position], position: Position, moves: Int) -> Position {
  if 0 <= moves < past.size { past[moves] } else { position }
}
