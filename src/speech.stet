// How a player's message is laid out for the town. If a terminal had to wrap it, the second row
// could pass for the server's words or another player's.
import ./command { Name }

// The text is whole lines, each of which begins with the speaker's name and has at most 80 bytes.
pub spec fn is_speech(text: [u8], speaker: Name) -> Bool {
  text.is_empty()
    or (text[text.size - 1] == '\n' and every line in text[..text.size - 1].parts('\n') {
      line.starts_with("<{speaker}> ") and line.size <= 80
    })
}
