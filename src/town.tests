import unicode
import ./command
import ./keyring { key_advice, key_in }

test "a player who falls too far behind is cut off, and the others aren't" {
  var town = gathered(2, Clock.monotonic())
  for _ in 0..1000 {
    town.tell_everyone("x".repeat(99) + "\n")
    expect not town.take_outbox("bob").is_last
  }

  outbox = town.take_outbox("ann")
  expect outbox.is_last and outbox.text.ends_with("x\nYou fell too far behind.\n")
  expect outbox.text.size < 17_000
}

// Draws the lowest number each time, except once. Keys are always the same.
shared type RiggedRandom { high_draw: Int, draws: Int = 0 }

RiggedRandom is Random {
  fn below(edit self, n: Int) -> Int {
    @draws += 1
    if @draws == @high_draw { n - 1 } else { 0 }
  }

  fn bytes(self, n: Int) -> List<u8> { List.filled(n, u8(0)) }
}

const names: List<Name> = ["ann", "bob", "cat", "dan", "eve"]

fn Town.key_of(self, name: Name) -> Text { key_in(@keys.reminder(name)) }

fn Town.key_line(self, name: Name) -> Text { "{key_advice} {name} main {@key_of(name)}\n" }

// The first of the names have joined, and nobody has read their news.
fn gathered(size: Int, now: MonotonicTime) -> Town {
  var town = Town("main", 90s, now)
  for name in names[..size] { town.join(name, now) }
  town
}

fn started(size: Int, now: MonotonicTime) -> Town {
  var town = gathered(size, now)
  town.act("ann", :start, now)
  town
}

fn as_typed(wording: Str) -> Action {
  [verb, target] = wording.words().list() else panic("an order is two words")
  :order(verb, target)
}

// Runs of one character make words and gaps that are as long as a row, which random text seldom
// has.
data Run { key: Key, length: RunLength }
type RunLength = Int where 1 <= it <= 90

table Key | typed: Str {
  space   | " "
  narrow  | "z"
  accent  | "é"
  wide    | "雨"
  emoji   | "🌧"
  gap     | "\u{3000}"
  tab     | "\t"
  back    | "\r"
}

test "whatever a player types, others see it only on rows that begin with that player's name" (
  runs: [Run; 3],
  ending: Text,
) {
  now = Clock.monotonic()
  speaker = each<Name>("a", "longestname1")
  var town = Town("main", 90s, now)
  for name in [speaker, "bob", "cat"] { town.join(name, now) }
  if each(false, true) { town.act("cat", :start, now) }
  _ = town.take_outbox("bob")

  typed = runs.map(run => run.key.typed.repeat(run.length)).join("")
  line = each("say ", "clear ", "look ", "start ") + typed + each("!", "!{ending}")
  :act(action) = command.parse(line) catch _ { return } else return
  town.act(speaker, action, now)
  for row in town.take_outbox("bob").text.lines() {
    expect row.starts_with("<{speaker}> ") and unicode.display_width(row) <= 80
    expect not row.chars.any(char => char.is_unsafe_to_print())
  }
}

// Ann, Bob and Cat, at the moment that their fifth storm breaks. Only its news is still unread.
fn after_last_storm(broke: MonotonicTime) -> Town {
  var now = broke - 40s
  var town = started(3, now)
  for storm in 1..=5 {
    town.keep_time(now)
    _ = read_news(edit town)
    for name in names[..3] { town.act(name, :order("weigh", "hill"), now) }
    if storm < 5 { now += 10s }
  }

  town
}

fn read_news(edit town: Town) -> List<Text> {
  town.players.map(player => copy player.name).map(name => town.take_outbox(name).text)
}

test "a start in the pause after a game gets only the roll call, and isn't remembered" {
  broke = Clock.monotonic()
  var town = after_last_storm(broke)
  roll_call = "In town: ann, bob, cat. In 10 seconds, type `start` to play.\n"
  expect read_news(edit town).all(news => news.ends_with(roll_call))

  town.act("cat", :start, broke + 500ms)
  expect read_news(edit town) == ["", "", roll_call]
  town.act("bob", :order("clear", "outfall"), broke + 500ms)
  expect read_news(edit town) == ["", "The game hasn't started. {roll_call}", ""]

  town.keep_time(broke + 10s)
  expect read_news(edit town) == ["", "", ""]
  town.act("cat", :start, broke + 10s)
  expect read_news(edit town).all(news => news.contains("Storm 1 of 5"))
  expect not town.running_game().has_ordered("bob")
}

test "coming, going and talking don't change the pause after a game" {
  broke = Clock.monotonic()
  var town = after_last_storm(broke)
  _ = read_news(edit town)
  town.leave("cat", broke)
  expect read_news(edit town) == List.filled(
    2,
    "cat has left. In town: ann, bob. A game needs 1 more. Wait, or type `add bot`.\n",
  )

  town.join("dan", broke + 3.5s)
  present = "In town: ann, bob, dan."
  joined = "dan has joined. {present} In 7 seconds, type `start` to play.\n"
  expect read_news(edit town) == [joined, joined, joined + town.key_line("dan")]

  town.act("dan", :say("hi"), broke + 9s)
  expect read_news(edit town) == List.filled(3, "<dan> hi\n")

  (elapsed, advice) = each(
    (9s - 1us, "In 2 seconds, type"),
    (9s, "In 1 second, type"),
    (9.5s, "In 1 second, type"),
    (10s - 1us, "In 1 second, type"),
    (10s, "Type"),
    (1000h, "Type"),
  )

  town.act("ann", :look, broke + elapsed)
  expect read_news(edit town)
    == ["{present} {advice} `start` to play.\n{town.key_line("ann")}", "", ""]
  town.act("dan", :start, broke + elapsed)
  expect read_news(edit town)[0].contains("Storm 1 of 5") == (elapsed >= 10s)
}

// Four players, at the moment that their fifth storm is forecast. With the same rain and drains
// everywhere and no orders, every district has scored in every storm.
fn tied_at_last_storm(forecast: MonotonicTime) -> Town {
  var now = forecast - 90s * 8
  with Random = RiggedRandom { high_draw: 0 } {
    var town = started(4, now)
    for _ in 0..8 {
      now += 90s
      town.keep_time(now)
    }

    town
  }
}

test "a district keeps its scores under a stand-in, who can win and is gone for the next game" {
  now = Clock.monotonic()
  var town = tied_at_last_storm(now)
  totals = copy town.running_game().totals
  town.act("bob", :order("clear", "outfall"), now)
  town.leave("bob", now)
  expect town.running_game().totals == totals and totals[1].points == 4
  town.keep_time(now + 90s)
  expect town.take_outbox("ann").text.contains("The game goes to Birch (bob*).")

  town.join("bob", now + 100s)
  town.act("bob", :start, now + 100s)
  expect town.running_game().names() == ["ann", "cat", "dan", "bob"]
}

test "bots neither use nor renew an allowance for talk" {
  now = Clock.monotonic()
  var town = gathered(2, now)
  for _ in 0..3 { town.act("bob", :say("hey"), now) }
  town.leave("bob", now)

  // Cat takes over the two lines that Bob had left, even if she displaces a bot.
  for _ in 0..each(1, 4) { town.act("ann", :add_bot(:sharp), now) }
  if each(false, true) { town.act("ann", :remove_bot, now) }
  town.join("cat", now)
  for _ in 0..5 { town.act("cat", :say("hey"), now) }
  expect town.take_outbox("ann").text.count("<cat> hey") == 2
}

test "coming back doesn't renew an allowance for talk" {
  now = Clock.monotonic()
  var town = started(3, now)
  for _ in 0..3 { town.act("bob", :say("hey"), now) }
  town.leave("bob", now)
  town.join("bob", now, town.key_of("bob"))
  for _ in 0..5 { town.act("bob", :say("hey"), now) }
  expect town.take_outbox("ann").text.count("<bob> hey") == 5
}

test "a player who comes back for the last storm wins under their own name" {
  now = Clock.monotonic()
  var town = tied_at_last_storm(now)
  town.leave("bob", now)
  town.join("bob", now, town.key_of("bob"))
  town.act("bob", :order("clear", "outfall"), now)
  town.keep_time(now + 90s)
  expect town.take_outbox("ann").text.contains("The game goes to Birch (bob).")
}
