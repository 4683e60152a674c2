// How a player's message is laid out for the town. If a terminal had to wrap it, the second row
// could pass for the server's words or another player's.
import ./command { Name }

// With the longest name in front, this fits in 80 columns. No character has more columns than
// bytes.
const max_line_size = 64

// Each line takes as many whole words as fit. A word that's too long for any line begins a new one,
// and is cut between characters.
pub fn wrap(message: Str) -> List<Text> {
  claim every line in result { fits(line) }

  var lines = List<Text>()
  for word in message.words() {
    if edit lines.last() is some(line) and line.size + 1 + word.size <= max_line_size {
      line.add(" {word}")
      continue
    }

    var rest = word
    while not rest.is_empty() {
      piece = rest.first_bytes(max_line_size)
      lines.push(piece)
      rest = rest[piece.size..]
    }
  }

  lines
}

pub fn sign(lines: [Text], speaker: Name) -> Text {
  proved require every line in lines { fits(line) }
  claim is_speech(result, speaker)

  var text = ""
  for line in lines {
    // Each line that's added keeps this true.
    invariant is_speech(text, speaker)

    proof speech_grows(text, speaker, line)
    text.add("<{speaker}> {line}\n")
  }

  text
}

spec fn fits(line: [u8]) -> Bool { line.size <= 64 and not line.has('\n') }

// The text is whole lines, each of which begins with the speaker's name and has at most 80 bytes.
pub spec fn is_speech(text: [u8], speaker: Name) -> Bool {
  text.is_empty()
    or (text[text.size - 1] == '\n' and every line in text[..text.size - 1].parts('\n') {
      line.starts_with("<{speaker}> ") and line.size <= 80
    })
}

proof fn speech_grows(text: [u8], speaker: Name, line: [u8]) {
  require is_speech(text, speaker), fits(line)
  claim is_speech(text + "<{speaker}> " + line + "\n", speaker)

  if text.size > 0 {
    parts_join(text[..text.size - 1], '\n', "<{speaker}> ".bytes + line)
  }
}
