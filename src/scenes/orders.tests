// Giving orders, and when they count.
import tasks
import server/scenarios { wait, write_bytes }
import /src/main { order_of, receive, send, start_game, with_server }

test "an order is secret, and can be changed until the storm breaks" with scenarios {
  with_server(() => {
    _ = start_game(["ann", "bob", "cat"])
    before = send("bob", "look")
    expect send("ann", "clear alder").starts_with("That isn't one of your orders.")
    expect send("ann", "clear b").starts_with("Your secret order: clear birch.\n")
    expect send("ann", "close cedar") == "Your secret order: close cedar.\n"
    expect send("ann", "look").contains("> close cedar")

    expect receive("bob") == "ann has given an order. Waiting for bob, cat.\n"
    expect send("bob", "look").lines().first_items(21) == before.lines().first_items(21)

    _ = send("bob", "weigh hill")
    report = send("cat", "weigh quay")
    expect report.lines().any(line => line.starts_with("Alder") and line.contains("close cedar"))
  })
}

test "an order may be shortened, and a mistake after it reaches nobody and leaves it standing"
    with scenarios {
  with_server(() => {
    game = start_game(["ann", "bob", "cat"])
    waiting = "ann has given an order. Waiting for bob, cat.\n"
    expect send("ann", "clear out") == "Your secret order: clear outfall.\n{waiting}"
    expect receive("bob") == waiting and receive("cat") == waiting

    for line in ["clear outfalls", "weigh birch"] {
      expect send("ann", line) == "That isn't one of your orders. Type `look` to see them.\n"
    }

    expect send("ann", "clear birch quay") == "That isn't a command. Type `help` to see them.\n"
    expect send("ann", game.way_back("bob")) == "You have already joined.\n"
    expect receive("bob") == ""

    _ = send("bob", "weigh hill")
    expect order_of("Alder", send("cat", "weigh hill")) == ("ann", "clear outfall")
  })
}

test "orders that arrive at once break the storm once" with scenarios {
  with_server(() => {
    players = ["ann", "bob", "cat", "dan"]
    _ = start_game(players)
    replies = simulate(only: [], () => {
      tasks.map(players, player => send(player, "clear outfall") + receive(player))
    })

    for reply in replies {
      expect reply.count("breaks ===") == 1
      expect reply.lines().count(line => line.contains("+") and line.contains("clear outfall")) == 4
    }
  })
}

test "between storms a player can talk, but can't order, start or add a bot" with scenarios {
  with_server(() => {
    players = ["ann", "bob", "cat"]
    _ = start_game(players)
    for player in players { _ = send(player, "weigh hill") }
    for player in players { _ = receive(player) }

    expect send("ann", "clear nowhere")
      == "Too late: that storm has broken. Wait for the next forecast.\n"
    expect send("ann", "start") == "The game has already started.\n"
    expect send("ann", "add bot") == "Wait until this game ends.\n"
    _ = send("ann", "say good storm")
    for player in ["bob", "cat"] { expect receive(player) == "<ann> good storm\n" }
  })
}

test "an order counts for the storm in which the end of its line arrives" with scenarios {
  with_server(() => {
    _ = start_game(["ann", "bob", "cat"])
    _ = write_bytes("bob", "weigh hi", 200ms)
    wait(101s)
    expect order_of("Birch", receive("ann")) == ("bob", "(none)")

    expect send("bob", "ll").contains("Your secret order: weigh hill.")
    _ = send("cat", "weigh quay")
    report = send("ann", "weigh quay")
    expect report.contains("Storm 2 breaks") and order_of("Birch", report) == ("bob", "weigh hill")
  })
}
