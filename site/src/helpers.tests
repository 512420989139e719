import ./rules/level { Level }
import ./rules/moves { Move }

// Reads moves in shorthand. N, E, S and W are slides, `>` and `<` are pivots, and a digit is a
// door.
pub fn moves_of(level: Level, route: Str) -> List<Move> {
  route.bytes.map(step => match step {
    'N' => Move.carry(:slide(:north))
    'E' => :carry(:slide(:east))
    'S' => :carry(:slide(:south))
    'W' => :carry(:slide(:west))
    '>' => :carry(:pivot(:clockwise))
    '<' => :carry(:pivot(:counterclockwise))
    else => :swing(level.street.cab.doors[step - '1'])
  })
}
