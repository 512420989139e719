// What the page calls things.
import ./rules/cab { Cab }
import ./rules/cast { Place }
import ./rules/shuffle { Snag }

pub fn place_name(cab: Cab, place: Place) -> Text {
  match place {
    :lap(owner) => "{owner.label}'s lap"
    :spot(cell) if cab.seat_at(cell) is some(seat) => "seat {seat.letter}"
    :spot(cell) if cell == cab.driver => "the driver's seat"
    :spot(_) => "the floor"
  }
}

pub table excuse(snag: Snag) -> Str {
  :driver     => "the driver never moves"
  :own_place  => "already there"
  :bass       => "under the bass"
  :folded     => "folded"
  :just_taken => "just taken"
  :full_lap   => "full"
}
