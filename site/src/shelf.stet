// The browser's local storage, for the booked gigs and the moves. What the browser won't save is
// held here instead. It lasts until a reload, and hides whatever is saved under its key.
import page { Storage }

// A key with no text is one that the browser wouldn't remove.
var held = Map<Text, Text?>()

pub fn get(key: Str) -> Text? {
  if @held.get(key) is some(text) { text } else { Storage.get(:local, key) }
}

pub fn keys_under(prefix: Str) -> List<Text> {
  saved = Storage.keys(:local).filter(key => key.starts_with(prefix) and not is_held(key))
  saved + @held.keys().filter(key => key.starts_with(prefix))
}

pub fn is_held(key: Str) -> Bool { @held.has(key) }

pub fn holds_any_under(prefix: Str) -> Bool { @held.any((key, _) => key.starts_with(prefix)) }

// Returns whether the browser saved it.
pub fn save_or_hold(key: Str, text: Text?) -> Bool {
  is_saved = Storage.set(:local, key, text)
  if is_saved { drop_held(key) } else { @held[key] = text }
  is_saved
}

// This leaves what's saved under the key, which then shows again.
pub fn drop_held(key: Str) { _ = @held.swap_remove(key) }

pub fn remove(key: Str) {
  _ = Storage.set(:local, key, none)
  drop_held(key)
}
