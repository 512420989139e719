// Playing by the keyboard.
import widgets/shortcuts { Command, Keys, Listener }
import ./rules/bass { Motion }
import ./rules/moves { Move }
import ./session
import ./words { capitalized, motion_name }

pub type Order = play(Move) | preview(Move) | undo | restart | hint

const motion_keys: List<(Motion, Keys)> = [
  (:slide(:north), "up"),
  (:slide(:south), "down"),
  (:slide(:west), "left"),
  (:slide(:east), "right"),
  (:pivot(:counterclockwise), "q"),
  (:pivot(:clockwise), "e"),
]

const left_hand_keys: List<(Motion, Keys)> = [
  (:slide(:north), "w"),
  (:slide(:south), "s"),
  (:slide(:west), "a"),
  (:slide(:east), "d"),
]

var listener = Listener()

// These are the ones that the help lists.
pub live commands = motion_keys.map(((motion, keys)) => carry(motion, keys)) + door_commands() + [
  Command { id: Order.undo, label: "Undo", keys: "z" },
  Command { id: Order.restart, label: "Restart", keys: "shift+r" },
  Command { id: Order.hint, label: "Hint", keys: "h" },
]

// The help sums these up in a sentence.
const variations = left_hand_keys.map(((motion, keys)) => carry(motion, keys))
  + (motion_keys + left_hand_keys).map(((motion, keys)) => look_at(motion, keys))
  + [Command { id: Order.undo, label: "Undo", keys: "mod+z" }]

fn carry(motion: Motion, keys: Keys) -> Command<Order> {
  Command { id: :play(:carry(motion)), label: capitalized(motion_name(motion)), keys }
}

fn look_at(motion: Motion, keys: Keys) -> Command<Order> {
  Command { id: :preview(:carry(motion)), label: "Preview", keys: "shift+{keys}" }
}

fn door_commands() -> List<Command<Order>> {
  doors = session.game.level.street.cab.doors
  List.filled_by(doors.size, index => Command {
    id: Order.play(:swing(doors[index])),
    label: "Shut or open the {doors[index].name}",
    keys: "{index + 1}",
  })
}

pub fn press(event: KeyEvent) {
  order = @listener.press(event, @commands + variations) else return
  match order {
    // Every move counts, so a key that's held a moment too long doesn't make another.
    :play(move) => if not event.repeat { session.play(move) }
    :preview(move) => session.consider(move)
    :undo => session.undo()
    :restart => session.restart()
    :hint => session.seek_advice()
  }
}

pub fn release(event: KeyEvent) {
  if event.key == "Shift" { session.consider(none) }
}
