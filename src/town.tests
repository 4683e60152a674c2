import ./orders

test "a player who falls too far behind is cut off, and the others aren't" {
  var town = Town(90s)
  town.join("ann", Clock.monotonic())
  town.join("bob", Clock.monotonic())
  for _ in 0..1000 {
    town.tell_everyone("x".repeat(99) + "\n")
    expect not town.take_outbox("bob").is_last
  }

  outbox = town.take_outbox("ann")
  expect outbox.is_last and outbox.text.ends_with("x\nYou fell too far behind.\n")
  expect outbox.text.size < 17_000
}

// All that bob is told before the storm, if ann gives this order. The town is a copy.
fn heard_by_bob(take town: Town, order: orders.Order) -> Text {
  wording = order.wording(0, 3)
  [verb, target] = wording.words().list() else panic("an order is two words")
  town.act("ann", :order(verb, target), Clock.monotonic())
  expect town.take_outbox("ann").text.contains("Your secret order: {wording}.")

  town.act("bob", :look, Clock.monotonic())
  town.act("bob", :order("weigh", "quay"), Clock.monotonic())
  town.act("bob", :look, Clock.monotonic())
  town.take_outbox("bob").text
}

test "a player is told the same whichever order another gives" {
  var town = Town(90s)
  for name in ["ann", "bob", "cat"] { town.join(name, Clock.monotonic()) }
  town.act("cat", :start, Clock.monotonic())
  for order in orders.all {
    expect heard_by_bob(town, order) == heard_by_bob(town, :weigh_hill)
  }
}
