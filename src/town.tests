// The tests of the town's parts, in town/ and secrets/, share these helpers.
import ./keyring { key_advice, key_in }

const names: List<Name> = ["ann", "bob", "cat", "dan", "eve"]

// Draws the lowest number each time, except once. Keys are always the same.
shared type RiggedRandom { high_draw: Int, draws: Int = 0 }

RiggedRandom is Random {
  fn below(edit self, n: Int) -> Int {
    @draws += 1
    if @draws == @high_draw { n - 1 } else { 0 }
  }

  fn bytes(self, n: Int) -> List<u8> { List.filled(n, u8(0)) }
}

// The first of the names have joined, and nobody has read their news.
fn gathered(size: Int, now: MonotonicTime) -> Town {
  var town = Town("main", 90s, now)
  for name in names[..size] { town.join(name, none, now) }
  town
}

fn started(size: Int, now: MonotonicTime) -> Town {
  var town = gathered(size, now)
  town.act("ann", :start, now)
  town
}

fn as_typed(wording: Str) -> Action {
  [verb, target] = wording.words().list() else panic("an order is two words")
  :order(verb, target)
}

fn read_news(edit town: Town) -> List<Text> {
  town.people.map(person => copy person.name).map(name => town.take_outbox(name).text)
}

fn Town.key_of(self, name: Name) -> Text { key_in(@keys.reminder(name)) }

fn Town.key_line(self, name: Name) -> Text { "{key_advice} {name} main {@key_of(name)}\n" }

test "a player who falls too far behind is cut off, and the others aren't" {
  var town = gathered(2, Clock.monotonic())
  for _ in 0..1000 {
    town.tell_everyone("x".repeat(99) + "\n")
    expect not town.take_outbox("bob").is_last
  }

  outbox = town.take_outbox("ann")
  expect outbox.is_last and outbox.text.ends_with("x\nYou fell too far behind.\n")
  expect outbox.text.size < 17_000
}
