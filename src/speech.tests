const xs: Text = "x".repeat(64)

expect wrap("  a   b ") == ["a b"]
expect wrap(xs) == [xs]
expect wrap("{xs[2..]} y z") == ["{xs[2..]} y", "z"]
expect wrap("{xs[1..]} y") == [xs[1..], "y"]
expect wrap("hi {xs}x yo") == ["hi", xs, "x yo"]
expect wrap("雨".repeat(22)) == ["雨".repeat(21), "雨"]

// A long word begins a new line even if its first piece would fit on the one before.
expect wrap("a {xs[3..]}🌧") == ["a", xs[3..], "🌧"]

// Breaks each line at the last space that it can, or else after the last character that fits.
fn plainly_wrapped(words: [Text]) -> List<Text> {
  var lines = List<Text>(), line = ""
  for char in words.join(" ").chars {
    line.push_char(char)
    while line.size > 64 {
      (before, after) = line.cut_last(' ')
      lines.push(if after is none { line[..line.size - char.utf8_size()] } else { before })
      line = "{after else "{char}"}"
    }
  }

  if line.is_empty() { lines } else { lines + [line] }
}

type Count = Int where 0 <= it <= 70
data Word { narrow: Count, wide: Count, width: Width, spaces: Count }

table Width | char: Str {
  zero      | ""
  two       | "é"
  three     | "雨"
  four      | "🌧"
}

test "wrapping agrees with a plain model" (drawn: List<Word>) {
  var words = List<Text>(), message = ""
  for word in drawn {
    spelled = "w" + "x".repeat(word.narrow) + word.width.char.repeat(word.wide)
    words.push(spelled)
    message.add(spelled + " ".repeat(word.spaces + 1))
  }

  expect wrap(message) == plainly_wrapped(words)
}
