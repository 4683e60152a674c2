// Adding bots to a town, and playing with them.
import tasks
import server/scenarios { wait }
import /src/main {
  forecast_in, gather, has_order, key_line, masked, or_add_bot, order_of, receive, send, start_game,
  type_start, with_server,
}

test "bots are added at the end of the roll, under names that no person can have" with scenarios {
  with_server(() => {
    _ = receive("ann")
    expect send("ann", "add bot") == "Join a town first: join NAME [TOWN]\n"
    expect masked(send("ann", "join ann"))
      == "ann has joined. In town: ann. A game needs 2 more. {or_add_bot}" + key_line("ann")
    expect send("ann", "remove bot") == "There's no bot to remove.\n"
    expect send("ann", "add bot")
      == "bot-1 has joined. In town: ann, bot-1. A game needs 1 more. {or_add_bot}"
    expect send("ann", "ADD BOT EASY")
      == "easybot-2 has joined. In town: ann, bot-1, easybot-2. {type_start}"
    expect send("visitor", "join bot-1").ends_with("A name is 1 to 12 letters or digits.\n")
  })
}

test "adding a bot uses one of the town's arrivals" with scenarios {
  with_server(() => {
    gather(["ann"])
    added = "bot-1 has joined. In town: ann, bot-1. A game needs 1 more. {or_add_bot}"
    removed = "bot-1 has left. In town: ann. A game needs 2 more. {or_add_bot}"
    expect send("ann", "add bot\nremove bot\n".repeat(9) + "add bot")
      == (added + removed).repeat(9) + "Too many have just come and gone. Try again soon.\n"
    wait(2s)
    expect send("ann", "add bot") == added
  })
}

test "a person who joins a full town displaces its newest bot" with scenarios {
  with_server(() => {
    gather(["ann"])
    _ = send("ann", "add bot\n".repeat(4))
    expect send("ann", "add bot") == "The town is full.\n"
    expect send("bob", "join ann").ends_with("That name is taken.\n")
    expect receive("ann") == ""

    joined = "bob has joined. In town: ann, bot-1, bot-2, bot-3, bob. {type_start}"
    expect masked(send("bob", "join bob")) == joined + key_line("bob")
    expect receive("ann")
      == "bot-4 has left. In town: ann, bot-1, bot-2, bot-3. {type_start}{joined}"
    expect forecast_in(send("bob", "start")).contains("on Elder Hill")
  })
}

test "people who join while another adds bots all get in, and the town stays at five"
    with scenarios {
  with_server(() => {
    gather(["ann"])
    _ = simulate(only: [], () => tasks.map_index(4, i => {
      if i == 0 { send("ann", "add bot\n".repeat(4)) } else { send("p{i}", "join p{i}") }
    }))

    _ = receive("ann")
    roll_call = send("ann", "look").lines()[0]
    expect roll_call.count(",") == 4
    expect ["ann", "bot-1", "p1", "p2", "p3"].all(name => roll_call.contains(name))
  })
}

test "one person plays a whole game with bots, which stay for the next" with scenarios {
  with_server(() => {
    gather(["ann"])
    briefing = send("ann", "add bot\nadd bot easy\nstart")
    expect briefing.contains("main to Birch Quay (bot-1)")
    expect briefing.contains("main to Cedar Quay (easybot-2)")
    for line in ["add bot", "remove bot"] {
      expect send("ann", line) == "Wait until this game ends.\n"
    }

    var report = ""
    for storm in 1..=5 {
      wait(10s)
      _ = receive("ann")
      report = send("ann", "weigh hill")
      expect report.starts_with("Your secret order: weigh hill.\n\n=== Storm {storm} breaks")
      expect has_order("Birch", "bot-1", report) and has_order("Cedar", "easybot-2", report)
    }

    expect report.ends_with(
      "\nIn town: ann, bot-1, easybot-2. In 10 seconds, type `start` to play.\n"
    )
    expect send("ann", "remove bot")
      == "easybot-2 has left. In town: ann, bot-1. A game needs 1 more. {or_add_bot}"
    expect send("ann", "add bot\nstart").count("In 10 seconds, type `start` to play.\n") == 2
  })
}

test "a storm waits for a quiet person, who gets no stand-in, and not for a bot" with scenarios {
  with_server(() => {
    _ = start_game(["ann", "bob"], bots: 1)
    waiting = "ann has given an order. Waiting for bob.\n"
    expect send("ann", "weigh hill") == "Your secret order: weigh hill.\n{waiting}"
    wait(88s)
    expect receive("bob") == waiting

    wait(2s)
    report = receive("bob")
    expect order_of("Birch", report) == ("bob", "(none)") and has_order("Cedar", "bot-1", report)
  })
}
