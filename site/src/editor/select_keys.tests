// Presses each key at its time, in milliseconds, and gives the keys that opened the list.
fn openers(presses: [(Str, F64)]) -> List<Text> {
  var keys = SelectKeys(), found = List<Text>()
  for (key, time_stamp) in presses {
    if keys.press(KeyEvent { key, time_stamp }) is :opens_list { found.push(key) }
  }

  found
}

expect openers([("ArrowDown", 0), ("Enter", 1), ("Home", 2), ("F4", 3), (" ", 4)])
  == ["Enter", "F4", " "]

test "a space is part of a name for a second after each character" {
  expect openers([("t", 0), (" ", 1000), (" ", 2000)]) == []
  expect openers([("t", 0), (" ", 1001), (" ", 1002)]) == [" ", " "]
}

test "Alt with an arrow opens the list, and Alt with a letter isn't typing" {
  var keys = SelectKeys()
  expect keys.press(KeyEvent { key: "ArrowUp", alt: true }) is :opens_list
  expect keys.press(KeyEvent { key: "t", alt: true }) is :stays_shut
  expect keys.press(KeyEvent { key: " " }) is :opens_list
}
