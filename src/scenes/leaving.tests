// Leaving a game: stand-ins, and what goes with the last person.
import tasks
import server/scenarios { close, wait }
import /src/main {
  drop_bob_after_storm, forecast_in, gather, has_order, key_line, masked, or_add_bot, order_of,
  receive, row_of, send, start_game, type_start, wait_for_forecast, with_server,
}

test "a storm doesn't wait for a player who has left" with scenarios {
  with_server(() => {
    _ = start_game(["ann", "bob", "cat"])
    _ = send("ann", "weigh hill")
    expect not send("bob", "weigh hill").contains("breaks")
    close("cat")
    expect receive("bob").contains("Storm 1 breaks")
  })
}

test "players keep their own district, forecast and order after another leaves" with scenarios {
  with_server(() => {
    game = start_game(["ann", "bob", "cat", "dan"])
    _ = send("bob", "weigh hill")
    _ = send("cat", "clear outfall")
    close("bob")

    cats = send("cat", "look")
    expect forecast_in(cats) == forecast_in(game.briefings["cat"])
      and cats.contains("> clear outfall")
    dans = send("dan", "look")
    expect forecast_in(dans) == forecast_in(game.briefings["dan"]) and not dans.contains("\n>")

    wait(101s)
    [report, briefing] = receive("cat").split_text("Storm 2 of 5").list() else panic("one storm")
    expect report.contains("CEDAR HILL") and forecast_in(briefing).contains("on Cedar Hill")
  })
}

test "a bot stands in for a dropped connection until the game ends" with scenarios {
  with_server(() => {
    _ = start_game(["ann", "bob", "cat"])
    for player in ["ann", "cat"] { _ = send(player, "weigh hill") }
    _ = receive("ann")
    close("bob")
    news = "bob has left, and a bot takes over Birch. In town: ann, cat.\n\n=== Storm 1 breaks"
    var report = receive("cat")
    expect report.starts_with(news) and receive("ann").starts_with(news)
    expect has_order("Birch", "bob*", report)

    for _ in 2..=5 {
      wait_for_forecast()
      expect send("ann", "weigh hill").contains("main to Birch Quay (bob*)")
      report = send("cat", "weigh hill")
      expect has_order("Birch", "bob*", report)
    }

    (_, standings) = report.cut_text("=== The sky clears ===")
    expect standings?.contains("\nBirch     bob*  ") == true
    expect report.ends_with("\nIn town: ann, cat. A game needs 1 more. {or_add_bot}")
  })
}

test "a stand-in takes the district that its person had, after a bot's" with scenarios {
  with_server(() => {
    _ = send("ann", "join ann\nadd bot")
    gather(["bob"])
    _ = send("ann", "start")
    _ = send("bob", "quit")
    expect receive("ann") == "bob has left, and a bot takes over Cedar. In town: ann, bot-1.\n"

    report = send("ann", "weigh hill")
    expect report.contains("Storm 1 breaks")
    expect ["Alder", "Birch", "Cedar"].map(district => row_of(district, report).player)
      == ["ann", "bot-1", "bob*"]
  })
}

test "a leaver's order stands, and a bot takes over from one who leaves in a pause" with scenarios {
  with_server(() => {
    _ = start_game(["ann", "bob", "cat"])
    _ = send("bob", "weigh quay\nquit")
    _ = send("cat", "weigh hill")
    expect order_of("Birch", send("ann", "weigh hill")) == ("bob*", "weigh quay")

    _ = send("cat", "quit")
    expect receive("ann") == "cat has left, and a bot takes over Cedar. In town: ann.\n"
    wait_for_forecast()
    report = send("ann", "clear outfall")
    expect report.contains("Storm 2 breaks")
      and order_of("Alder", report) == ("ann", "clear outfall")
    expect has_order("Birch", "bob*", report) and has_order("Cedar", "cat*", report)
  })
}

test "two who leave as the third gives an order both get stand-ins, and one storm breaks"
    with scenarios {
  with_server(() => {
    _ = start_game(["ann", "bob", "cat"])
    replies = simulate(only: [], () => tasks.map_index(3, i => {
      if i == 0 { send("ann", "weigh hill") } else { send(["bob", "cat"][i - 1], "quit") }
    }))

    news = replies[0] + receive("ann")
    expect news.count("a bot takes over") == 2 and news.count("breaks ===") == 1
    expect has_order("Birch", "bob*", news) and has_order("Cedar", "cat*", news)
  })
}

test "a player who stays away until the game ends joins as a newcomer" with scenarios {
  with_server(() => {
    _ = drop_bob_after_storm()
    wait(9m)
    expect masked(send("bob", "join bob"))
      == "bob has joined. In town: ann, cat, bob. {type_start}" + key_line("bob")
  })
}

test "a town that everyone leaves in mid-game is free again" with scenarios {
  with_server(() => {
    players = ["ann", "bob", "cat"]
    _ = start_game(players)
    for player in players { close(player) }
    wait(1s)
    expect send("dan", "join dan").contains("In town: dan. A game needs 2 more.")
  })
}

test "a town's bots and game go with its last person" with scenarios {
  with_server(() => {
    gather(["ann"])
    _ = receive("dan")
    expect send("ann", "add bot\nadd bot\nstart\nquit").contains("Storm 1 of 5")
    expect masked(send("dan", "join dan"))
      == "dan has joined. In town: dan. A game needs 2 more. {or_add_bot}" + key_line("dan")
  })
}
