import random
import ./flaws { puzzle_flaws }
import ./samples { any_puzzle, copy_of, pick, spot }

// In gig 12, Cleo is first on the list, and the cake, which is on the floor, is eighth.
expect reseat(copy_of(12).puzzle, 0, spot(3, 0)) == :refused(:cleo, spot(3, 0))
expect reseat(copy_of(12).puzzle, 0, spot(1, 1)) == :refused(:cleo, spot(1, 1))
expect reseat(copy_of(12).puzzle, 7, spot(2, 2)) == :refused(:cleo, spot(1, 1))

test "a move swaps what's on two squares, unless the draft would then have a flaw" (seed: u32) {
  var rng = random.new(seed)
  before = any_puzzle(edit rng)
  for mover, Rider { start, .. } in before.riders {
    to = Place.spot(pick(edit rng, before.model.cab().outline().cells()))
    var swapped = copy before
    for edit rider in swapped.riders {
      if rider.start == start { rider.start = to } else if rider.start == to { rider.start = start }
    }

    match reseat(before, mover, to) {
      :moved(after, _) => expect after == swapped and after != before and puzzle_flaws(after) == []
      :already_there => expect swapped == before
      :refused(who, place) => expect puzzle_flaws(swapped) == [:wrong_start(who, place)]
    }
  }
}
