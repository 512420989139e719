// Everyone and everything that rides in a cab, and the places where they can be.
import ./grid { Cell }

pub table Who | label: Str | role: Str        | is_bag: Bool {
  cleo        | "Cleo"     | "saxophone"      | false
  otis        | "Otis"     | "drums"          | false
  hazel       | "Hazel"    | "piano"          | false
  dot         | "Dot"      | "singer"         | false
  morty       | "Morty"    | "manager"        | false
  nana        | "Nana"     | "biggest fan"    | false
  percy       | "Percy"    | "critic"         | false
  junior      | "Junior"   | "wants to drive" | false
  snare       | "Snare"    | "snare drum"     | true
  horn        | "Sax case" | "sax case"       | true
  charts      | "Charts"   | "case of charts" | true
  cake        | "Cake"     | "cake"           | true
  cat         | "Cat"      | "cat carrier"    | true
}

// A bag on a lap goes wherever the lap does.
pub type Place = spot(Cell) | lap(Who)

// `wishes` are the places that a rider goes to when nudged, in order of preference.
pub data Rider { key who: Who, start: Place, wishes: List<Place> }

pub fn Place.is_among(self, cells: [Cell]) -> Bool { self is :spot(cell) and cells.has(cell) }

// No seat holds two riders, and no lap holds two bags.
pub fn are_distinct(places: [Place]) -> Bool {
  claim result == every i in 0..places.size {
    every j in 0..i { places[i] != places[j] }
  }

  for i, place in places {
    if places[..i].has(place) { return false }
  }

  true
}
