import random
import ./flaws { booking_flaws }
import ./samples { any_puzzle, copy_of, fullest, side_door }

// Players have links like this, and their scores are kept under such ids.
test "Side Door's code and id stay as they are" {
  expect code_for(side_door())
    == "6Qx-_YavFmwtK7bR1jXepuSC5Elp9MBdI4KLrfiyAAFJU2lkZSBEb29yowN7APRhirjAC7MIQgAJwBpoAEIBCcAjuQpCCQHAUE6Cd1hp9MCfaYKLrfiyAwKCmm5diIKLrfiyIAPAR6M"
  expect id_for(side_door().puzzle)
    == "booked/T5LbJ4avFmwtK7bR1jXepuSC5Elp9MBdI4KLrfiyAAFAowN7APRhirjAC7MIQgAJwBpoAEIBCcAjuQpCCQHAUE6Cd1hp9MCfaYKLrfiyAwKCmm5diIKLrfiyIAPAR6M"
}

test "any gig reads back, from a code that fits in a link" (seed: u32, title: Text) {
  var rng = random.new(seed)
  puzzle = any_puzzle(edit rng)
  expect read_code(code_for(Booking { title, puzzle })) == Booking { title, puzzle }
  code = code_for(Booking { title: "🎷".repeat(40), puzzle })
  expect "/#gig={code}".size <= 500
  expect code.bytes.all(c => c is 'a'..='z' | 'A'..='Z' | '0'..='9' | '-' | '_')
}

test "the longest link of all is within 500 characters" {
  booking = Booking { title: "🎷".repeat(40), puzzle: fullest() }
  expect booking_flaws(booking) == [] and "/#gig={code_for(booking)}".size == 444
}

test "a code that's cut short anywhere, or has any one character changed, can't be read" {
  code = code_for(each(side_door(), copy_of(12)))
  for at in 0..code.size {
    expect read_code(code[..at]) is none
    for other in ["A", "z", "-", "%"] {
      if other == code[at..at + 1] { continue }
      expect read_code(code[..at] + other + code[at + 1..]) is none
    }
  }
}

test "bytes that were altered and sealed again are refused or read, and checked, with no panic" (
  changes: List<(u8, u8)>,
) {
  sealed =
    codec.from_base64_exact(code_for(copy_of(12)), codec.base64_url_safe) else panic("a code")
  var body = sealed[checksum_size..].map(byte => byte)
  for (at, byte) in changes[..min(changes.size, 2)] { body[Int(at) % body.size] = byte }
  var forged = List<u8>()
  forged.put_be32(crc.crc32(0, body))
  forged.extend(body)
  booking = read_code(codec.base64_url(forged)) else return
  level = booking.puzzle.level()
  if booking_flaws(booking).is_empty() { expect level.allows(level.start()) }
}

test "the order of the riders and of their choices is part of a gig's id" {
  puzzle = side_door().puzzle
  var riders_swapped = puzzle, choices_swapped = puzzle
  riders_swapped.riders.swap(0, 1)
  choices_swapped.riders[0].wishes.reverse()
  expect Set.of([puzzle, riders_swapped, choices_swapped].map(id_for)).size == 3
}
