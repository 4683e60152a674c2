// Who is given a key, how long it lasts, and whom it keeps out.
import tasks
import server/scenarios { close, wait }
import /src/keyring { key_advice, key_in }
import /src/main {
  bob_is_back, drop_bob_after_storm, forecast_in, gather, give_key, key_line, masked, mid_game,
  or_add_bot, order_of, receive, reconnect, send, start_game, still_open, with_server,
}

test "whoever joins between games is given a new key, which only they see" with scenarios {
  with_server(() => {
    gather(["ann"])
    _ = receive("bob")
    roll_call = "In town: ann, bob. A game needs 1 more. {or_add_bot}"
    joined = "bob has joined. {roll_call}"
    greeting = send("bob", "join Bob")
    expect masked(greeting) == joined + "To come back if you drop, type: join bob main KEY\n"
    expect "bob has joined. " + send("bob", "look") == greeting
    expect receive("ann") == joined

    key = key_in(greeting)
    expect send("visitor", "join bob main {key}").ends_with("\nThat name is taken.\n")
    _ = send("bob", "quit")
    reconnect("bob")
    again = send("bob", "join bob main {each(key, "what?")}")
    expect masked(again) == masked(greeting) and key_in(again) != key
    expect masked(send("visitor", "join Cat Delft")).ends_with(key_line("cat", "delft"))
  })
}

test "a key lasts through returns and later games, and isn't sent again" with scenarios {
  with_server(() => {
    var others = send("ann", "join ann")
    key = key_in(send("bob", "join bob"))
    others += send("cat", "join cat")
    for _ in 0..2 {
      others += send("ann", "start")
      reconnect("bob")
      news = send("bob", "join bob main {key}")
      expect news.starts_with(bob_is_back) and not news.contains(key_advice)
      wait(9m)
      others += receive("ann") + receive("cat")
      expect not receive("bob").contains(key_advice) and key_in(send("bob", "look")) == key
    }

    expect others.count("The game goes to") == 4 and not others.contains(key)
  })
}

test "a key from before a player joined anew no longer works" with scenarios {
  with_server(() => {
    (stale, _) = drop_bob_after_storm()
    wait(9m)
    key = key_in(send("bob", stale))
    _ = send("bob", "start")
    reconnect("bob")
    expect send("bob", stale) == give_key
    expect send("bob", "join bob main {key}").starts_with(bob_is_back)
  })
}

test "a key works only in the town that gave it" with scenarios {
  with_server(() => {
    _ = start_game(["ann", "bob", "cat"])
    _ = send("other_ann", "join ann delft")
    key = key_in(send("other_bob", "join bob delft"))
    _ = send("other_cat", "join cat delft\nstart")
    for connection in ["bob", "other_bob"] { close(connection) }
    for connection in ["ann", "cat", "visitor"] { _ = receive(connection) }

    expect send("visitor", "join bob main {key}") == give_key
    expect send("visitor", "join bob delft {key}").starts_with(bob_is_back)
    expect receive("ann") == "" and receive("cat") == ""
  })
}

test "a rival can't play a leaver's district" with scenarios {
  with_server(() => {
    _ = start_game(["ann", "bob", "cat"])
    _ = send("bob", "clear outfall")
    close("bob")
    _ = receive("rival")
    reply = send("rival", "join bob\nclose alder")
    _ = send("ann", "weigh hill")
    expect order_of("Birch", send("cat", "weigh hill")) == ("bob*", "clear outfall")
    expect reply.starts_with(give_key)
  })
}

test "wrong keys reach nobody and use no arrival, and the right one works in capitals"
    with scenarios {
  with_server(() => {
    game = start_game(["ann", "bob", "cat"])
    (anns_key, rejoin) = (game.keys["ann"], game.way_back("bob"))
    _ = send("bob", "clear outfall")
    reconnect("bob")
    for player in ["ann", "cat", "visitor"] { _ = receive(player) }
    tries = "join bob\njoin bob main\njoin bob main {anns_key}\n".repeat(10)
    expect send("visitor", tries) == give_key.repeat(30)
    expect receive("ann") == "" and receive("cat") == ""

    expect send("bob", rejoin.upper_ascii()).starts_with(bob_is_back)
    expect receive("ann") == bob_is_back and receive("cat") == bob_is_back
    _ = send("ann", "weigh hill")
    expect order_of("Birch", send("cat", "weigh hill")) == ("bob", "clear outfall")
  })
}

test "two who drop each need their own key, and are listed in the order that they came back"
    with scenarios {
  with_server(() => {
    game = start_game(["ann", "bob", "cat"])
    for player in ["bob", "cat"] { reconnect(player) }
    _ = receive("visitor")
    expect send("visitor", "join bob main {game.keys["cat"]}") == give_key

    cats = send("cat", game.way_back("cat"))
    expect cats.starts_with("cat is back. In town: ann, cat.\n")
    expect forecast_in(cats).contains("on Cedar Hill")
      and cats.contains("main to Birch Quay (bob*)")
    bobs = send("bob", game.way_back("bob"))
    expect bobs.starts_with(bob_is_back) and forecast_in(bobs).contains("on Birch Hill")

    _ = receive("ann")
    expect send("ann", "weigh hill")
      == "Your secret order: weigh hill.\nann has given an order. Waiting for cat, bob.\n"
  })
}

test "only the right key is told that the old connection is still open" with scenarios {
  with_server(() => {
    game = start_game(["ann", "bob", "cat"])
    (anns_key, key) = (game.keys["ann"], game.keys["bob"])
    _ = receive("visitor")
    expect send("visitor", "join bob main {key}") == still_open
    for line in ["join bob", "join bob main {anns_key}", "join dan main {key}"] {
      expect send("visitor", line) == mid_game
    }

    expect ["ann", "bob", "cat"].all(player => receive(player) == "")
    expect send("bob", "weigh quay").starts_with("Your secret order: weigh quay.\n")
  })
}

test "rivals who try a leaver's name as he comes back don't keep him out" with scenarios {
  with_server(() => {
    (rejoin, _) = drop_bob_after_storm()
    replies = simulate(only: [], () => tasks.map_index(4, i => {
      send("p{i}", if i == 0 { rejoin } else { "join bob main guess{i}\n".repeat(10) })
    }))

    expect replies[0].contains(bob_is_back) and receive("ann") == bob_is_back
    expect replies[1..].all(reply => reply.count(give_key) + reply.count(mid_game) == 10)
  })
}
