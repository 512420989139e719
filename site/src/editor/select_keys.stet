// Guesses whether a key opened a select's list, since the browser doesn't tell the page. The guess
// is what Chromium does on Linux.

// A space opens the list, unless it comes this soon after a character of a name.
const typing_pause_ms = 1000.0

// The keys that one select has had since it took the focus.
pub type SelectKeys { typed_at: F64? }

pub fn SelectKeys.new() -> SelectKeys { SelectKeys { typed_at: none } }

pub type KeyEffect = opens_list | stays_shut

pub fn SelectKeys.press(edit self, event: KeyEvent) -> KeyEffect {
  opens_list = match event.key {
    "Enter" | "F4" => true
    "ArrowUp" | "ArrowDown" => event.alt
    " " => not (@typed_at is some(time) and event.time_stamp - time <= typing_pause_ms)
    else => false
  }

  if opens_list { return :opens_list }
  is_character = event.key.char_count() == 1 and not (event.ctrl or event.alt or event.meta)
  if is_character { @typed_at = event.time_stamp }
  :stays_shut
}
