// How a game moves on: deadlines, the pause after a storm, and the end.
import server/scenarios { close, wait }
import /src/main { receive, send, start_game, with_server }

// Returns with the fifth storm forecast, and no orders given for it.
fn play_four_storms(players: [Str]) {
  _ = start_game(players)
  for _ in 0..4 {
    for player in players { _ = send(player, "weigh hill") }
    wait(11s)
  }
}

test "a briefing ends with the time to order, from 1 second to 600" with scenarios {
  (seconds, time) = each((600, "600 seconds"), (1, "1 second"))
  with_server(seconds, () => {
    expect start_game(["ann", "bob", "cat"]).briefings["ann"]
      .ends_with("\nThe storm breaks in {time}, or when everyone has given an order.\n")
  })
}

test "a storm breaks at its deadline, and a late order isn't taken for the next" with scenarios {
  with_server(() => {
    expect start_game(["ann", "bob", "cat"]).briefings["ann"]
      .contains("The storm breaks in 90 seconds")
    _ = send("ann", "weigh hill")
    wait(88s)
    expect receive("ann") == ""

    wait(2s)
    report = receive("ann")
    expect report.contains("weigh hill") and report.count("(none)") == 2
    expect send("bob", "weigh quay").ends_with("Wait for the next forecast.\n")

    wait(10s)
    briefing = receive("bob")
    expect briefing.contains("Storm 2 of 5") and not briefing.contains("\n>")
  })
}

test "nothing that a player does puts off the deadline" with scenarios {
  with_server(() => {
    _ = start_game(["ann", "bob", "cat", "dan"])
    wait(60s)
    for line in each(["weigh hill"], ["weigh hill", "clear b"], ["look", "say wait", "start"]) {
      _ = send("bob", line)
    }

    if each(false, true) { close("dan") }
    wait(28s)
    expect not receive("ann").contains("breaks")
    wait(2s)
    expect receive("ann").contains("Storm 1 breaks")
  })
}

test "each town has its own deadline, which --seconds sets" with scenarios {
  with_server(seconds: 20, () => {
    _ = start_game(["ann", "bob", "cat"], "early")
    wait(5s)
    _ = start_game(["dan", "eve", "fay"], "late")
    wait(15s)
    expect receive("ann").contains("Storm 1 breaks") and receive("dan") == ""
    wait(5s)
    expect receive("dan").contains("Storm 1 breaks")
  })
}

test "a game runs to its end with nobody giving orders" with scenarios {
  with_server(() => {
    _ = start_game(["ann", "bob", "cat"])
    close("bob")
    wait(9m)
    news = receive("ann")
    expect news.count("breaks ===") == 5 and news.contains("The game goes to")
    expect send("dan", "join dan").contains("In town: ann, cat, dan.")
  })
}

test "a game ends after five storms, and the town can play again" with scenarios {
  with_server(() => {
    players = ["ann", "bob", "cat", "dan", "eve"].first_items(each(3, 4, 5))
    _ = start_game(players)
    for storm in 1..=5 {
      for player in players[1..] { _ = send(player, "weigh quay") }
      _ = receive("ann")
      report = send("ann", "clear outfall")
      expect report.contains("Storm {storm} breaks")
      expect report.contains("The game goes to") == (storm == 5)
      expect report.lines().all(line => line.size <= 80)
      wait(11s)
    }

    expect send("ann", "start").contains("Storm 1 of 5")
  })
}

test "an order that just misses the last storm isn't taken for the next game" with scenarios {
  with_server(() => {
    players = ["ann", "bob", "cat"]
    play_four_storms(players)
    for player in players { _ = send(player, "weigh hill") }
    expect receive("bob").contains("The game goes to")
    _ = send("cat", "start")
    expect send("bob", "clear outfall").starts_with("The game hasn't started.")

    wait(10s)
    expect receive("bob") == ""
    _ = send("cat", "start")
    briefing = receive("bob")
    expect briefing.contains("Storm 1 of 5") and not briefing.contains("\n>")
  })
}

test "a game that a leaver or the deadline ends has its pause, which goes with the town"
    with scenarios {
  with_server(() => {
    players = ["ann", "bob", "cat", "dan"]
    play_four_storms(players)
    for player in players[..3] { _ = send(player, "weigh hill") }
    has_left = each(false, true)
    if has_left { close("dan") } else { wait(90s) }
    expect receive("ann").ends_with(". In 10 seconds, type `start` to play.\n")
    expect send("ann", "start").ends_with("seconds, type `start` to play.\n")

    for player in players[..3] { close(player) }
    if not has_left { close("dan") }
    expect start_game(["eve", "fay", "gus"]).briefings["eve"].contains("Storm 1 of 5")
  })
}
