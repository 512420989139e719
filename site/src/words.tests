import ./gigs { gigs }
import ./helpers/playing { moves_of }
import ./rules/game { Game }

// What's said about the last move of a route.
fn told(gig: Int, route: Str) -> Text { told_in(gigs[gig].level, route) }

fn told_in(level: Level, route: Str) -> Text {
  var game = Game(level), words = ""
  for move in moves_of(level, route) {
    before = copy game.position
    trial = Trial { before, move, outcome: game.play(move) }
    words = narrate(game.level, trial)
  }

  words
}

expect told(0, "E") == "You slide right."
expect told(0, "E>") == "You pivot clockwise."
expect told(0, "W") == "That's as far as you can lug it."
expect told(0, "E>E") == "Clunk. A door is in the way."
expect told(0, "E>1") == "The bass is in the way of the door."
expect told(0, "1") == "Every door is shut, but the bass is still outside."
expect told(0, "11") == "The door opens."
expect told(0, "E>NNN1") == "The door shuts, and you're off!"
expect told(1, "W>N") == "Cleo scoots to seat G, Otis to seat H and Hazel to seat E."

// Hazel bumps Otis, who bumps Cleo, who takes the snare's seat.
expect told(2, "NE>N")
  == "Hazel scoots to seat D, Otis to seat B and Cleo to seat A. The snare goes on Cleo's lap."

expect told(8, "NW>NNE").ends_with("The sax case goes on Hazel's lap. Seat C folds. Seat F folds.")

// Hazel would take D, which sends Otis to H, which is Cleo's.
expect told(4, "WW>N")
  == "Cleo has nowhere to go: seat F is under the bass and seat D was just taken. So nobody moves."

test "a rider whose only choice is the seat that they're in is given a reason too" {
  var level = gigs[0].level
  for edit rider in level.riders { rider.wishes = [gigs[0].level.riders[1].start] }
  expect told_in(level, "E>N")
    == "Otis has nowhere to go: there's no other choice. So nobody moves."
}

test "a hint names the first move of its route, and counts them all" {
  level = gigs[1].level
  hint = Advice.route(moves_of(level, "2<N"))
  expect advice_text(hint, level.start()) == "Shut the front door. You can finish in 3 moves."
  expect advice_text(hint, Position { ..level.start(), open: [] })
    == "Open the front door. You can finish in 3 moves."

  orders = ["N", "E", "S", "W", ">", "<"].map(step => {
    advice_text(:route(moves_of(level, step)), level.start())
      .replace(". You can finish in 1 move.", "")
  })

  expect orders.join(", ")
    == "Slide up, Slide right, Slide down, Slide left, Pivot clockwise, Pivot counterclockwise"
}
