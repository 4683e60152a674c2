import ./orders

test "a player who falls too far behind is cut off, and the others aren't" {
  var town = Town(90s)
  town.join("ann", Clock.monotonic())
  town.join("bob", Clock.monotonic())
  for _ in 0..1000 {
    town.tell_everyone("x".repeat(99) + "\n")
    expect not town.take_outbox("bob").is_last
  }

  outbox = town.take_outbox("ann")
  expect outbox.is_last and outbox.text.ends_with("x\nYou fell too far behind.\n")
  expect outbox.text.size < 17_000
}

// All that bob is told before the storm, if ann gives this order. The town is a copy.
fn heard_by_bob(take town: Town, order: orders.Order) -> Text {
  wording = order.wording(0, 3)
  [verb, target] = wording.words().list() else panic("an order is two words")
  town.act("ann", :order(verb, target), Clock.monotonic())
  expect town.take_outbox("ann").text.contains("Your secret order: {wording}.")

  town.act("bob", :look, Clock.monotonic())
  town.act("bob", :order("weigh", "quay"), Clock.monotonic())
  town.act("bob", :look, Clock.monotonic())
  town.take_outbox("bob").text
}

test "a player is told the same whichever order another gives" {
  var town = Town(90s)
  for name in ["ann", "bob", "cat"] { town.join(name, Clock.monotonic()) }
  town.act("cat", :start, Clock.monotonic())
  for order in orders.all {
    expect heard_by_bob(town, order) == heard_by_bob(town, :weigh_hill)
  }
}

// Draws the lowest number each time, except once.
shared type RiggedRandom { high_draw: Int, draws: Int = 0 }

RiggedRandom is Random {
  fn below(edit self, n: Int) -> Int {
    @draws += 1
    if @draws == @high_draw { n - 1 } else { 0 }
  }

  forward bytes
}

const names: List<Name> = ["ann", "bob", "cat", "dan", "eve"]

fn started(size: Int, now: MonotonicTime) -> Town {
  var town = Town(90s)
  for name in names[..size] { town.join(name, now) }
  town.act("ann", :start, now)
  town
}

// All that a player is told from joining until just before the first storm breaks. Bob leaves.
fn heard_before_storm(take town: Town, viewer: Name, now: MonotonicTime) -> Text {
  for name in names[..3] {
    town.act(name, :order("clear", "nowhere"), now)
    town.act(name, :order("weigh", "hill"), now)
    town.act(name, :order("clear", "outfall"), now)
    town.act(name, :say("hello"), now)
    town.act(viewer, :look, now)
  }

  town.leave("bob", now)
  town.keep_time(now + 89s)
  town.act(viewer, :look, now + 89s)
  town.take_outbox(viewer).text
}

test "a player is told the same whatever rain the others have" {
  now = Clock.monotonic()
  viewer = each<Name>("ann", "cat", "dan")
  plain = with Random = RiggedRandom { high_draw: 0 } { started(4, now) }
  var hidden_changes = 0
  for high_draw in 1..=100 {
    rigged = with Random = RiggedRandom { high_draw } { started(4, now) }
    changed = names[..4].filter(name => {
      rigged.running_game().view(name) != plain.running_game().view(name)
    })

    is_noticed = heard_before_storm(rigged, viewer, now) != heard_before_storm(plain, viewer, now)
    expect is_noticed == changed.has(viewer)
    if not is_noticed and not changed.is_empty() { hidden_changes += 1 }
  }

  expect hidden_changes == 6  // Each of the three others has a total, and a part on the hill.
}
