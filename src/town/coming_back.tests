// Four players, at the moment that their fifth storm is forecast. With the same rain and drains
// everywhere and no orders, every district has scored in every storm.
fn tied_at_last_storm(forecast: MonotonicTime) -> Town {
  var now = forecast - 90s * 8
  with Random = RiggedRandom { high_draw: 0 } {
    var town = started(4, now)
    for _ in 0..8 {
      now += 90s
      town.keep_time(now)
    }

    town
  }
}

test "a district keeps its scores under a stand-in, who can win and is gone for the next game" {
  now = Clock.monotonic()
  var town = tied_at_last_storm(now)
  totals = copy town.running_game().totals
  town.act("bob", :order("clear", "outfall"), now)
  town.leave("bob", now)
  expect town.running_game().totals == totals and totals[1].points == 4
  town.keep_time(now + 90s)
  expect town.take_outbox("ann").text.contains("The game goes to Birch (bob*).")

  town.join("bob", none, now + 100s)
  town.act("bob", :start, now + 100s)
  expect town.running_game().labels() == ["ann", "cat", "dan", "bob"]
}

test "a player who comes back for the last storm wins under their own name" {
  now = Clock.monotonic()
  var town = tied_at_last_storm(now)
  town.leave("bob", now)
  town.join("bob", town.key_of("bob"), now)
  town.act("bob", :order("clear", "outfall"), now)
  town.keep_time(now + 90s)
  expect town.take_outbox("ann").text.contains("The game goes to Birch (bob).")
}
