// Coming back between a storm's forecast and its breaking.
import tasks
import server/scenarios { checkpoint, wait }
import /src/main {
  bob_has_left, bob_is_back, drop_bob_after_storm, forecast_in, has_order, order_of, receive,
  reconnect, send, start_game, with_server,
}

// Bob drops and is back at once. Returns what he's told, once the others have heard of it.
fn drop_and_return(rejoin: Str) -> Text {
  reconnect("bob")
  news = send("bob", rejoin)
  for player in ["ann", "cat"] { expect receive(player).ends_with(bob_has_left + bob_is_back) }
  news
}

test "a player who comes back before ordering has their forecast, and is waited for"
    with scenarios {
  with_server(() => {
    game = start_game(["ann", "bob", "cat"])
    (rejoin, briefing) = (game.way_back("bob"), game.briefings["bob"])
    news = drop_and_return(rejoin)
    expect news.contains(forecast_in(briefing)) and not news.contains("\n>")

    for (player, order, awaited) in [
      ("cat", "weigh hill", "ann, bob"),
      ("bob", "weigh quay", "ann"),
    ] {
      waiting = "{player} has given an order. Waiting for {awaited}.\n"
      expect send(player, order) == "Your secret order: {order}.\n{waiting}"
      expect ["ann", "bob", "cat"].all(other => other == player or receive(other) == waiting)
    }

    expect order_of("Birch", send("ann", "weigh hill")) == ("bob", "weigh quay")
  })
}

test "a player who comes back after ordering has their forecast and order, which stands"
    with scenarios {
  with_server(() => {
    game = start_game(["ann", "bob", "cat"])
    (rejoin, briefing) = (game.way_back("bob"), game.briefings["bob"])
    _ = send("bob", "clear outfall")
    for _ in 0..each(1, 2) {
      news = drop_and_return(rejoin)
      expect news.contains(forecast_in(briefing)) and news.contains("\n> clear outfall")
    }

    // As ever, the others don't hear of a change.
    order = each("clear outfall", "weigh quay")
    if order != "clear outfall" { expect send("bob", order) == "Your secret order: {order}.\n" }
    expect send("ann", "weigh hill")
      == "Your secret order: weigh hill.\nann has given an order. Waiting for cat.\n"
    expect order_of("Birch", send("cat", "weigh hill")) == ("bob", order)
  })
}

test "a player who comes back and gives no order has none, unless they leave again" with scenarios {
  with_server(seconds: 5, () => {
    game = start_game(["ann", "bob", "cat"])
    (rejoin, deadline) = (game.way_back("bob"), game.at + 5000)
    reconnect("bob")
    wait(2s)
    expect send("bob", rejoin).contains("The storm breaks in 3 seconds")
    for player in ["ann", "cat"] { expect not send(player, "weigh hill").contains("breaks =") }
    if each(false, true) {
      _ = send("bob", "quit")
      expect has_order("Birch", "bob*", receive("ann"))
    } else {
      _ = receive("ann")

      // A `receive` listens for 200 ms, and the server checks the clock every 250.
      wait(Duration.from_ms(deadline - 210 - checkpoint().at))
      expect receive("ann") == ""
      wait(100ms)
      expect order_of("Birch", receive("ann")) == ("bob", "(none)")
    }
  })
}

test "a player who drops in a pause and comes back in the next storm can play it" with scenarios {
  with_server(() => {
    (rejoin, _) = drop_bob_after_storm()
    wait(11s)
    news = send("bob", rejoin)
    expect news.contains("Storm 2 of 5") and not news.contains("\n>")
    [hill, quay] = forecast_in(news).words().filter_map(word => word.to_int()) else panic("no rain")

    _ = send("cat", "weigh hill")
    waiting = "ann has given an order. Waiting for bob.\n"
    expect send("ann", "weigh hill").ends_with(waiting)
    expect receive("bob").ends_with(waiting) and receive("cat") == waiting
    expect send("bob", "weigh quay").contains("Birch     bob     {hill}+{quay} ")
  })
}

test "a player who comes back as the last order arrives is waited for, or else missed the storm"
    with scenarios {
  with_server(() => {
    game = start_game(["ann", "bob", "cat"])
    (rejoin, briefing) = (game.way_back("bob"), game.briefings["bob"])
    _ = send("ann", "weigh hill")
    reconnect("bob")
    replies = simulate(only: [], () => tasks.map_index(2, i => {
      if i == 0 { send("bob", rejoin) } else { send("cat", "weigh hill") }
    }))

    expect replies[0].starts_with(bob_is_back)
    is_in_time = replies[0].contains(forecast_in(briefing))
    _ = send("bob", "weigh quay")
    news = receive("ann")
    expect news.count(bob_is_back) == 1 and news.count("breaks ===") == 1
    expect if is_in_time {
      order_of("Birch", news) == ("bob", "weigh quay")
    } else {
      has_order("Birch", "bob*", news)
    }

    wait(11s)
    expect forecast_in(receive("bob")).contains("on Birch Hill")
  })
}
