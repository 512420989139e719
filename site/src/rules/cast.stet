// Everyone and everything that rides in a cab, and the places where they can be.
import ./grid { Cell }

pub table Who | label: Str | is_bag: Bool {
  cleo        | "Cleo"     | false
  otis        | "Otis"     | false
  hazel       | "Hazel"    | false
  dot         | "Dot"      | false
  morty       | "Morty"    | false
  nana        | "Nana"     | false
  percy       | "Percy"    | false
  junior      | "Junior"   | false
  snare       | "Snare"    | true
  horn        | "Sax case" | true
  charts      | "Satchel"  | true
  cake        | "Cake"     | true
  cat         | "Cat"      | true
}

// A bag on a lap goes wherever the lap does.
pub type Place = spot(Cell) | lap(Who)

// `wishes` are the places that a rider goes to when nudged, in order of preference.
pub data Rider { key who: Who, start: Place, wishes: List<Place> }

pub fn Place.is_among(self, cells: [Cell]) -> Bool { self is :spot(cell) and cells.has(cell) }

// No seat holds two riders, and no lap holds two bags.
pub fn are_distinct(places: [Place]) -> Bool {
  claim result == every i in 0..places.size {
    every j in 0..i { places[i] != places[j] }
  }

  for i, place in places {
    if places[..i].has(place) { return false }
  }

  true
}
