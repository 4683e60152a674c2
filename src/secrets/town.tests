// Plays towns whose secrets differ, and compares what a player is told or a bot chooses.
import random
import /src/orders

shared type SeededRandom { rng: random.Rng }

SeededRandom is Random {
  fn below(edit self, n: Int) -> Int { @rng.below(n) }

  forward bytes
}

// Ann starts a game in copies of the town. In the plain one every draw is low, and each of the
// others has one of the first `draws` high.
fn rigged_deals(lobby: Town, draws: Int, now: MonotonicTime) -> (Town, List<Town>) {
  towns = List.filled_by(draws + 1, high_draw => {
    var town = copy lobby
    with Random = RiggedRandom { high_draw } { town.act("ann", :start, now) }
    town
  })

  (towns[0], copy towns[1..])
}

// All that bob is told before the storm, if ann gives this order. The town is a copy.
fn heard_by_bob(take town: Town, order: orders.Order) -> Text {
  wording = order.wording(0, 3)
  town.act("ann", as_typed(wording), Clock.monotonic())
  expect town.take_outbox("ann").text.contains("Your secret order: {wording}.")

  town.act("bob", :look, Clock.monotonic())
  town.act("bob", :order("weigh", "quay"), Clock.monotonic())
  town.act("bob", :look, Clock.monotonic())
  town.take_outbox("bob").text
}

test "a player is told the same whichever order another gives" {
  var town = gathered(3, Clock.monotonic())
  town.act("cat", :start, Clock.monotonic())
  for order in orders.all {
    expect heard_by_bob(town, order) == heard_by_bob(town, :weigh_hill)
  }
}

// All that a player is told from joining until just before the first storm breaks. Bob leaves.
fn heard_before_storm(take town: Town, viewer: Name, now: MonotonicTime) -> Text {
  for name in names[..3] {
    town.act(name, :order("clear", "nowhere"), now)
    town.act(name, :order("weigh", "hill"), now)
    town.act(name, :order("clear", "outfall"), now)
    town.act(name, :say("hello"), now)
    town.act(viewer, :look, now)
  }

  town.leave("bob", now)
  town.keep_time(now + 89s)
  town.act(viewer, :look, now + 89s)
  town.take_outbox(viewer).text
}

test "a player is told the same whatever rain the others have" {
  now = Clock.monotonic()
  viewer = each<Name>("ann", "cat", "dan")
  (plain, others) = rigged_deals(gathered(4, now), 100, now)
  var hidden_changes = 0
  for rigged in others {
    changed = names[..4].filter(name => {
      rigged.running_game().view(name) != plain.running_game().view(name)
    })

    is_noticed = heard_before_storm(rigged, viewer, now) != heard_before_storm(plain, viewer, now)
    expect is_noticed == changed.has(viewer)
    if not is_noticed and not changed.is_empty() { hidden_changes += 1 }
  }

  expect hidden_changes == 6  // Each of the three others has a total, and a part on the hill.
}

test "a player is told the same whatever rain a bot has and whichever order it gives" {
  now = Clock.monotonic()
  var lobby = gathered(1, now)
  for _ in 0..2 { lobby.act("ann", :add_bot(:easy), now) }

  (plain, others) = rigged_deals(lobby, 29, now)
  var heard = List<Text>(), secrets = Set<Text>()
  for deal in [plain] + others {
    var town = copy deal
    town.act("ann", :look, now)
    heard.push(town.take_outbox("ann").text)
    town.keep_time(now + 90s)
    if heard.last() == heard[0] { secrets.add(town.take_outbox("ann").text) }
  }

  // Each bot has a total, a part on the hill and an order, and each shows only in the report.
  expect secrets.size == 1 + 2 * 3
}

// All that Bob is told before the storm, if he drops and is back at once.
fn heard_on_return(take town: Town, now: MonotonicTime) -> Text {
  town.leave("bob", now)
  town.join("bob", town.key_of("bob"), now)
  town.act("bob", :look, now)
  town.act("bob", :order("weigh", "hill"), now)
  town.act("bob", :look, now)
  town.take_outbox("bob").text
}

test "someone who comes back in mid-storm learns their own rain, and no other secret" {
  now = Clock.monotonic()
  (plain, others) = rigged_deals(gathered(3, now), 21, now)
  expected = heard_on_return(plain, now)

  var hidden_changes = 0
  for rigged in others {
    is_own = rigged.running_game().view("bob") != plain.running_game().view("bob")
    expect (heard_on_return(rigged, now) != expected) == is_own
    if not is_own and rigged.game != plain.game { hidden_changes += 1 }
  }

  expect hidden_changes == 4  // Each of the two others has a total, and a part on the hill.
}

// The order that Birch's stand-in gives, after Ann has given hers. Its luck is always the same.
fn stand_ins_order(take town: Town, order: orders.Order, now: MonotonicTime) -> orders.Order? {
  town.act("ann", as_typed(order.wording(0, 3)), now)
  with Random = SeededRandom { rng: random.new(7) } { town.leave("bob", now) }
  town.running_game().break_storm().orders[1]
}

test "a bot gives the same order whatever rain and orders the others have" {
  now = Clock.monotonic()
  (plain, others) = rigged_deals(gathered(3, now), 21, now)
  expected = stand_ins_order(plain, :weigh_hill, now)
  expect expected is not none

  var deals = 0
  for rigged in others {
    if rigged.running_game().view("bob") != plain.running_game().view("bob") { continue }
    deals += 1
    for order in orders.all { expect stand_ins_order(rigged, order, now) == expected }
  }

  expect deals == 4  // Each of the two others has a total, and a part on the hill.
}
