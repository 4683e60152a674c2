// Coming back to a game: who gets in, and what they find.
import tasks
import server/scenarios { checkpoint, close, wait }
import /src/main {
  bob_has_left, bob_is_back, drop_bob_after_storm, forecast_in, has_order, mid_game, order_of,
  receive, reconnect, row_of, send, start_game, still_open, too_busy, with_server,
}

fn has_birch_standing(text: Str, player: Str, points: Int, flooded: Int) -> Bool {
  text.lines().any(line => line.words().list().join(" ") == "Birch {player} {points} {flooded}")
}

test "only a name that has a stand-in gets into a game" with scenarios {
  with_server(() => {
    (rejoin, _) = drop_bob_after_storm()
    _ = receive("visitor")
    for name in ["dan", "ann"] { expect send("visitor", "join {name}") == mid_game }
    expect send("visitor", "join bob*") == "A name is 1 to 12 letters or digits.\n"
    expect receive("ann") == "" and receive("cat") == ""

    expect send("bob", rejoin).starts_with(bob_is_back)
    expect send("visitor", "join bob") == mid_game
  })
}

test "a player comes back only to the town that they name, while it has a person" with scenarios {
  with_server(() => {
    rejoin = start_game(["ann", "bob"], "delft", bots: 1).way_back("bob")
    for player in ["ann", "bob"] { _ = send(player, "weigh hill") }
    reconnect("bob")
    expect send("bob", rejoin.replace("delft", "main")).starts_with("bob has joined. In town: bob.")
    reconnect("bob")
    expect send("bob", rejoin).starts_with("bob is back. In town: ann, bot-1, bob.")

    close("ann")
    reconnect("bob")
    expect send("bob", rejoin).starts_with("bob has joined. In town: bob.")
  })
}

test "coming back uses one of the town's arrivals" with scenarios {
  with_server(() => {
    (rejoin, _) = drop_bob_after_storm()
    dropped = checkpoint().at
    var returns = 0
    for _ in 0..12 {
      reply = send("bob", "{rejoin}\nquit")
      if reply.contains(bob_is_back) { returns += 1 } else { expect reply.contains(too_busy) }
      close("bob")
    }

    last_try = checkpoint().at
    expect last_try - dropped < 2000 and 7 <= returns < 12
    for player in ["ann", "cat"] {
      expect receive(player) == (bob_is_back + bob_has_left).repeat(returns)
    }

    wait(2s - Duration.from_ms(checkpoint().at - last_try))
    expect send("bob", rejoin).contains(bob_is_back)
  })
}

test "of four who come back under one name at once, one gets in" with scenarios {
  with_server(() => {
    (rejoin, _) = drop_bob_after_storm()
    replies = simulate(only: [], () => tasks.map_index(4, i => send("p{i}", rejoin)))
    expect replies.count(reply => reply.contains(bob_is_back)) == 1
    expect replies.count(reply => reply.ends_with(still_open)) == 3
    expect receive("ann") == bob_is_back
  })
}

test "a player who comes back displaces no bot, and has the same district" with scenarios {
  with_server(() => {
    rejoin = start_game(["ann", "bob"], bots: 3).way_back("bob")
    for player in ["ann", "bob"] { _ = send(player, "weigh hill") }
    _ = receive("ann")
    _ = send("bob", "quit")
    expect receive("ann")
      == "bob has left, and a bot takes over Birch. In town: ann, bot-1, bot-2, bot-3.\n"

    reconnect("bob")
    back = "bob is back. In town: ann, bot-1, bot-2, bot-3, bob.\n"
    expect send("bob", rejoin).starts_with(back) and receive("ann") == back
    wait(11s)
    _ = send("ann", "weigh hill")
    report = send("bob", "weigh hill")
    expect forecast_in(report).contains("on Birch Hill")
    expect row_of("Birch", report).player == "bob" and row_of("Elder", report).player == "bot-3"
  })
}

test "a player who comes back in a pause is shown the standings" with scenarios {
  with_server(() => {
    (rejoin, report) = drop_bob_after_storm()
    birch = row_of("Birch", report)
    news = send("bob", rejoin.upper_ascii())
    expect news == bob_is_back + send("bob", "look")
    expect has_birch_standing(news, "bob", birch.points, birch.flood)
    expect news.ends_with("The next forecast comes in 10 seconds.\n")
    expect receive("ann") == bob_is_back and receive("cat") == bob_is_back
  })
}

test "a player who has come back plays the next storm like anyone else" with scenarios {
  with_server(() => {
    (rejoin, _) = drop_bob_after_storm()
    _ = send("bob", rejoin)
    wait(11s)
    expect forecast_in(receive("bob")).contains("on Birch Hill")
    expect receive("ann").contains("main to Birch Quay (bob)")

    _ = send("cat", "weigh hill")
    waiting = "ann has given an order. Waiting for bob.\n"
    expect send("ann", "weigh hill").ends_with(waiting)
    expect receive("bob").ends_with(waiting) and receive("cat") == waiting
    expect order_of("Birch", send("bob", "weigh quay")) == ("bob", "weigh quay")
  })
}

test "a district keeps what each stand-in got, and the next game goes by the roll" with scenarios {
  with_server(() => {
    (rejoin, first_report) = drop_bob_after_storm()
    var flooded = row_of("Birch", first_report).flood
    _ = send("bob", "{rejoin}\nquit")
    for player in ["ann", "cat"] { expect receive(player) == bob_is_back + bob_has_left }
    for _ in 2..=4 {
      wait(11s)
      _ = send("ann", "weigh hill")
      report = send("cat", "weigh hill")
      expect has_order("Birch", "bob*", report)
      flooded += row_of("Birch", report).flood
    }

    reconnect("bob")
    _ = send("bob", rejoin)
    wait(11s)
    for player in ["ann", "cat"] { _ = send(player, "weigh hill") }
    ending = send("bob", "weigh hill")
    birch = row_of("Birch", ending)
    expect has_birch_standing(ending, "bob", birch.points, flooded + birch.flood)
    expect not ending.contains("bob*")
    expect ending.ends_with("\nIn town: ann, cat, bob. In 10 seconds, type `start` to play.\n")

    wait(11s)
    expect forecast_in(send("bob", "start")).contains("on Cedar Hill")
  })
}
