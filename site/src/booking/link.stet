// A booked gig as a short text, for a link or for storage.
import bytes { Bytes }
import codec
import crc
import ../rules/bass { Bass }
import ../rules/cast { Place, Rider, Who }
import ../rules/grid { Cell }
import ../rules/street { Prop }
import ./puzzle { Booking, Model, Puzzle, Window }

// To keep a link short, a place is one byte. Links and storage hold these, so they mustn't change.
data PackedRider { who: Who, start: u8, wishes: List<u8> }

data Packed is Bytes {
  title: Text,
  model: Model,
  window: Window,
  furniture: Prop,
  bass: Bass,
  riders: List<PackedRider>,
}

pub const id_prefix = "booked/"

const columns = 8
const first_lap = columns * columns
const checksum_size = 4

fn byte_for(place: Place) -> u8 {
  claim place_for(result) == place

  match place {
    :lap(owner) => u8(first_lap + Int(owner))
    :spot(cell) if 0 <= cell.x < columns and 0 <= cell.y < columns => u8(cell.y * columns + cell.x)
    :spot(_) => panic("a place outside any cab")
  }
}

// A byte that's never written stands for a square outside any cab, which is a flaw.
fn place_for(byte: u8) -> Place {
  number = Int(byte)
  if Who.all.get(number - first_lap) is some(owner) { return :lap(owner) }
  :spot(Cell { x: number % columns, y: number / columns })
}

fn pack_rider(rider: Rider) -> PackedRider {
  claim unpack_rider(result) == rider

  PackedRider { who: rider.who, start: byte_for(rider.start), wishes: rider.wishes.map(byte_for) }
}

fn unpack_rider(packed: PackedRider) -> Rider {
  Rider { who: packed.who, start: place_for(packed.start), wishes: packed.wishes.map(place_for) }
}

// The text has only letters, digits, `-` and `_`.
pub fn code_for(booking: Booking) -> Text {
  // Whoever reads it gets exactly this gig, with the riders and their choices in the same order.
  claim read_code(result) == booking

  Puzzle { model, window, furniture, bass, riders } = booking.puzzle
  body = bytes.encode(Packed {
    title: booking.title,
    model,
    window,
    furniture,
    bass,
    riders: riders.map(pack_rider),
  })

  var sealed = List<u8>()
  sealed.put_be32(crc.crc32(0, body))
  sealed.extend(body)
  codec.base64_with(sealed, codec.base64_url_safe)
}

// It's none if the text was cut short or altered. What it does give may have flaws.
pub fn read_code(code: Str) -> Booking? {
  sealed = try codec.from_base64_exact(code, codec.base64_url_safe)
  checksum = try sealed.be32(0)
  body = sealed[checksum_size..]
  if checksum != crc.crc32(0, body) { return none }

  Packed { title, model, window, furniture, bass, riders } = try bytes.try_decode<Packed>(body)
  puzzle = Puzzle { model, window, furniture, bass, riders: riders.map(unpack_rider) }
  Booking { title, puzzle }
}

// The name that a booked gig, its best score and its moves are kept under.
pub fn id_for(puzzle: Puzzle) -> Text { "{id_prefix}{code_for(Booking { title: "", puzzle })}" }

// So no score or run can pass from one puzzle to another.
pub proof fn ids_differ(one: Puzzle, other: Puzzle) {
  claim if id_for(one) returns first {
    if id_for(other) returns second { (first == second) == (one == other) }
  }
}
