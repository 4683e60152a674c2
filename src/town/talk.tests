import unicode
import /src/command

// Runs of one character make words and gaps that are as long as a row, which random text seldom
// has.
data Run { character: Character, length: RunLength }

type RunLength = Int where 1 <= it <= 90

table Character | typed: Str {
  space         | " "
  narrow        | "z"
  accent        | "é"
  wide          | "雨"
  emoji         | "🌧"
  gap           | "\u{3000}"
  tab           | "\t"
  back          | "\r"
}

test "whatever a player types, others see it only on rows that begin with that player's name" (
  runs: [Run; 3],
  ending: Text,
) {
  now = Clock.monotonic()
  speaker = each<Name>("a", "longestname1")
  var town = Town("main", 90s, now)
  for name in [speaker, "bob", "cat"] { town.join(name, none, now) }
  if each(false, true) { town.act("cat", :start, now) }
  _ = town.take_outbox("bob")

  typed = runs.map(run => run.character.typed.repeat(run.length)).join("")
  line = each("say ", "clear ", "look ", "start ") + typed + each("!", "!{ending}")
  :act(action) = command.parse(line) catch _ { return } else return
  town.act(speaker, action, now)
  for row in town.take_outbox("bob").text.lines() {
    expect row.starts_with("<{speaker}> ") and unicode.display_width(row) <= 80
    expect not row.chars.any(char => char.is_unsafe_to_print())
  }
}

test "bots neither use nor renew an allowance for talk" {
  now = Clock.monotonic()
  var town = gathered(2, now)
  for _ in 0..3 { town.act("bob", :say("hey"), now) }
  town.leave("bob", now)

  // Cat takes over the two lines that Bob had left, even if she displaces a bot.
  for _ in 0..each(1, 4) { town.act("ann", :add_bot(:sharp), now) }
  if each(false, true) { town.act("ann", :remove_bot, now) }
  town.join("cat", none, now)
  for _ in 0..5 { town.act("cat", :say("hey"), now) }
  expect town.take_outbox("ann").text.count("<cat> hey") == 2
}

test "coming back doesn't renew an allowance for talk" {
  now = Clock.monotonic()
  var town = started(3, now)
  for _ in 0..3 { town.act("bob", :say("hey"), now) }
  town.leave("bob", now)
  town.join("bob", town.key_of("bob"), now)
  for _ in 0..5 { town.act("bob", :say("hey"), now) }
  expect town.take_outbox("ann").text.count("<bob> hey") == 5
}
