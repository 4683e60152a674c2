// What `say` sends to the town, and how much of it.
import tasks
import server/scenarios { wait }
import /src/main { drop_in, gather, receive, send, too_long_to_say, with_server }

fn xs(count: Int) -> Text { "x".repeat(count) }

// Ann says the message, and she, Bob and Cat each get just these lines of it.
fn expect_heard(message: Str, lines: [Text]) {
  heard = lines.map(line => "<ann> {line}\n").join("")
  expect send("ann", "say {message}") == heard
  expect receive("bob") == heard and receive("cat") == heard
}

test "talk reaches the player's own town, at a limited pace" with scenarios {
  with_server(() => {
    gather(["ann", "bob"])
    gather(["cat"], "elsewhere")
    expect send("ann", "say I'm Dry!") == "<ann> I'm Dry!\n"
    expect receive("bob") == "<ann> I'm Dry!\n"
    expect receive("cat") == ""

    wait(10s)
    expect send("ann", "say hey\n".repeat(20)).count("too fast") == 15
    expect receive("bob") == "<ann> hey\n".repeat(5)
  })
}

test "a message that's padded with spaces can't pass for a forecast" with scenarios {
  with_server(() => {
    gather(["ann", "bob", "cat"])
    forged = "Your secret forecast: 7 units on Cedar Hill, 11 on Cedar Quay. Choose one order:"
    expect_heard("hm" + " ".repeat(72) + forged, [
      "hm Your secret forecast: 7 units on Cedar Hill, 11 on Cedar",
      "Quay. Choose one order:",
    ])
  })
}

test "a word of over 64 bytes begins a new line, and is cut between characters" with scenarios {
  with_server(() => {
    gather(["ann", "bob", "cat"])
    expect_heard(xs(64), [xs(64)])
    expect_heard("hi {xs(65)} yo", ["hi", xs(64), "x yo"])
    wait(10s)
    expect_heard("雨".repeat(22), ["雨".repeat(21), "雨"])
  })
}

test "a message of over five lines is refused, whatever is left of the allowance" with scenarios {
  with_server(() => {
    gather(["ann", "bob", "cat"])
    expect send("ann", "say {xs(321)}") == too_long_to_say
    expect_heard(xs(320), List.filled(5, xs(64)))
    expect send("ann", "say {xs(321)}") == too_long_to_say
    expect receive("bob") == "" and receive("cat") == ""
  })
}

test "a message is sent only if the allowance covers all its lines" with scenarios {
  with_server(() => {
    gather(["ann", "bob", "cat"])
    too_fast = "You're talking too fast, so that wasn't sent.\n"
    said = "<ann> hi\n".repeat(3)
    both_lines = "<ann> {xs(64)}\n<ann> x\n"
    expect send("ann", "say hi\n".repeat(3) + "say {xs(129)}") == said + too_fast
    expect send("ann", "say {xs(65)}") == both_lines
    expect send("ann", "say hi") == too_fast
    expect receive("bob") == said + both_lines and receive("cat") == said + both_lines
  })
}

test "nothing comes between a message's lines when several talk at once" with scenarios {
  with_server(() => {
    players = ["ann", "bob", "cat"]
    gather(players)
    replies = simulate(only: [], () => {
      tasks.map(players, player => send(player, "say {xs(320)}") + receive(player))
    })

    for reply in replies {
      expect players.all(player => reply.contains("<{player}> {xs(64)}\n".repeat(5)))
    }
  })
}

test "leaving and joining again doesn't let a player talk any faster" with scenarios {
  with_server(() => {
    gather(["ann"])
    for visit in 0..4 { drop_in("visit{visit}", "say hey\n".repeat(5)) }
    expect receive("ann").count("<troublemaker> hey") == 5
  })
}
