// These tests run the real main on a simulated network and clock. Each connection is named after
// its player.
import tasks
import server/scenarios { checkpoint, close, send_sigterm, write_bytes }

fn with_server(scenario: fn()) {
  scenarios.run(main, settings: ["--listen", "127.0.0.1:8090"], scenario)
}

// Sends a line, and returns what has arrived for that player.
fn send(player: Str, line: Str) -> Text {
  write_bytes(player, "{line}\n", 200ms).bytes().utf8_lossy()
}

fn receive(player: Str) -> Text { write_bytes(player, "", 200ms).bytes().utf8_lossy() }

// The players join the town, and read all that they're told.
fn gather(players: [Str], town: Str = "main") {
  for player in players { _ = send(player, "join {player} {town}") }
  for player in players { _ = receive(player) }
}

test "players hear who joins and leaves their own town" with scenarios {
  with_server(() => {
    expect receive("ann").starts_with("Dancing Manhole Covers")
    expect send("ann", "join Ann").starts_with("ann has joined. In town: ann.")
    gather(["bob"])
    gather(["cat"], "elsewhere")
    expect receive("ann").starts_with("bob has joined. In town: ann, bob.")

    expect send("bob", "quit") == "Goodbye.\n"
    close("bob")
    expect receive("ann").starts_with("bob has left. In town: ann.")
    expect receive("cat") == ""
  })
}

test "a name is taken until its connection ends" with scenarios {
  with_server(() => {
    gather(["ann"])
    expect send("other", "join ann").ends_with("That name is taken.\n")
    close("ann")
    _ = receive("other")
    expect send("other", "join ann").starts_with("ann has joined. In town: ann.")
  })
}

test "of seven who join at once, five get in" with scenarios {
  with_server(() => {
    replies = simulate(only: [], () => tasks.map_index(7, i => send("p{i}", "join p{i}")))
    expect replies.count(reply => reply.contains("has joined")) == 5
    expect replies.count(reply => reply.contains("That town is full")) == 2
  })
}

test "a mistake doesn't cost a player their place" with scenarios {
  with_server(() => {
    gather(["ann"])
    expect send("ann", "dance").starts_with("That isn't a command.")
    expect send("ann", "x".repeat(5000)) == "That line is too long.\n"
    expect send("ann", "") == ""
    expect send("ann", "join bob") == "You have already joined.\n"
  })
}

test "a shutdown doesn't wait for an idle player" with scenarios {
  with_server(() => {
    gather(["ann"])
    since = checkpoint()
    send_sigterm()
    expect since.exit_codes() == [0]
    expect checkpoint().at - since.at < 1000
    expect receive("ann") == "The server is shutting down.\n"
  })
}
