// Arriving as a visitor, joining a town and starting its game.
import tasks
import server/scenarios { close, wait, write_bytes }
import /src/main { gather, or_add_bot, receive, send, with_server }

test "help and the rules are there before and after joining" with scenarios {
  with_server(() => {
    expect send("ann", "rules").contains("A cover holds as many units as it weighs.")
    expect send("ann", "help").starts_with("join NAME [TOWN]")
    gather(["ann"])
    expect send("ann", "rules").contains("A cover holds as many units as it weighs.")
    expect send("ann", "help").starts_with("join NAME [TOWN]")
  })
}

test "a visitor is told what's wrong with a name, and can quit" with scenarios {
  with_server(() => {
    _ = receive("ann")
    expect send("ann", "\njoin a_b") == "A name is 1 to 12 letters or digits.\n"
    expect send("ann", "quit") == "Goodbye.\n"
  })
}

test "players hear who joins and leaves their own town" with scenarios {
  with_server(() => {
    expect receive("ann").contains("Dancing Manhole Covers")
    expect send("ann", "join Ann").starts_with("ann has joined. In town: ann.")
    gather(["bob"])
    gather(["cat"], "elsewhere")
    expect receive("ann").starts_with("bob has joined. In town: ann, bob.")

    expect send("bob", "quit") == "Goodbye.\n"
    close("bob")
    expect receive("ann").starts_with("bob has left. In town: ann.")
    expect receive("cat") == ""
  })
}

test "a name is taken until its connection ends" with scenarios {
  with_server(() => {
    gather(["ann"])
    expect send("other", "join ann").ends_with("That name is taken.\n")
    close("ann")
    _ = receive("other")
    expect send("other", "join ann").starts_with("ann has joined. In town: ann.")
  })
}

test "of seven who join at once, five get in" with scenarios {
  with_server(() => {
    replies = simulate(only: [], () => tasks.map_index(7, i => send("p{i}", "join p{i}")))
    expect replies.count(reply => reply.contains("has joined")) == 5
    expect replies.count(reply => reply.contains("That town is full")) == 2
  })
}

test "a full town can all reconnect at once, and a refusal uses up no arrival" with scenarios {
  with_server(() => {
    players = ["ann", "bob", "cat", "dan", "eve"]
    for player in players { _ = write_bytes(player, "join {player}\n", 1ms) }
    _ = write_bytes("fay", "join fay\n".repeat(20), 1ms)
    for player in players {
      close(player)
      wait(1ms)
      _ = write_bytes(player, "join {player}\n", 1ms)
    }

    expect send("eve", "look").starts_with("In town: ann, bob, cat, dan, eve.")
    close("eve")
    expect receive("fay").count("That town is full") == 20
    expect send("fay", "join fay").starts_with("Too many have just come and gone.")
    wait(2s)
    expect send("fay", "join fay").starts_with("fay has joined.")
  })
}

test "a game needs three players, and takes no newcomer once it has started" with scenarios {
  with_server(() => {
    expect send("ann", "start").ends_with("Join a town first: join NAME [TOWN]\n")
    gather(["ann", "bob"])
    expect send("ann", "start") == "In town: ann, bob. A game needs 1 more. {or_add_bot}"
    expect send("ann", "weigh hill").starts_with("The game hasn't started.")

    gather(["cat"])
    expect send("cat", "start").contains("on Cedar Quay. Choose one order")
    expect send("cat", "start") == "The game has already started.\n"
    expect send("dan", "join dan").contains("in the middle of a game")
  })
}
