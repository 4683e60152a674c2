// The limits on a connection: long lines, silence, not reading, and the server's shutdown.
import server/scenarios { checkpoint, send_sigterm, wait, write_bytes }
import /src/main {
  drop_in, gather, key_line, masked, or_add_bot, receive, send, start_game, too_long_to_say,
  with_server,
}

test "a mistake doesn't cost a player their place" with scenarios {
  with_server(() => {
    gather(["ann"])
    expect send("ann", "dance").starts_with("That isn't a command.")
    expect send("ann", "x".repeat(5000)) == "That line is too long.\n"
    expect send("ann", "") == ""
    expect send("ann", "join bob") == "You have already joined.\n"
  })
}

test "a line may have 400 bytes, and a longer one ends a visitor's connection" with scenarios {
  with_server(() => {
    gather(["ann"])
    expect send("ann", "say ".pad_end(400, 'x')) == too_long_to_say
    expect send("ann", "say".pad_end(399) + "x") == "<ann> x\n"
    expect send("ann", "say ".pad_end(401, 'x')) == "That line is too long.\n"

    _ = receive("bob")
    expect send("bob", "x".repeat(400)).starts_with("That isn't a command.")
    reply = write_bytes("bob", "x".repeat(401) + "\n", 200ms)
    expect reply.bytes().utf8_lossy() == "That line is too long.\n" and reply.is_closed()
  })
}

test "a player partway through a line that's too long still gets their forecast" with scenarios {
  with_server(() => {
    gather(["ann", "bob", "cat"])
    _ = write_bytes("ann", "say ".pad_end(401, 'x') + "x", 200ms)
    _ = send("bob", "start")
    expect receive("ann").contains("Your secret forecast")
  })
}

test "news arrives wherever a line is split, and the line is answered once" with scenarios {
  size = each(20, 399, 400, 401, 402, 800, 801, 810, 1200, 9000)
  padding = each<u8>('x', ' ')
  line = "say ".pad_end(size - 4, padding) + "quit" + each("\n", "\r\n")
  split = min(each(1, 400, 401, 402, 803, size - 4, size, size + 1), line.size - 1)
  with_server(() => {
    gather(["ann", "bob"])
    expect write_bytes("ann", line[..split], 200ms).bytes().is_empty()
    _ = send("bob", "say hello")
    expect receive("ann") == "<bob> hello\n"

    message = line[4..size].trim()
    answer = if size > 400 {
      "That line is too long.\n"
    } else if message.size > 320 {
      too_long_to_say
    } else {
      "<ann> {message}\n"
    }

    expect masked(send("ann", line[split..] + "look"))
      == "{answer}In town: ann, bob. A game needs 1 more. {or_add_bot}" + key_line("ann")
  })
}

test "a quiet visitor has 10 minutes" with scenarios {
  with_server(() => {
    _ = receive("ann")
    wait(9m + 55s)
    expect receive("ann") == ""
    wait(10s)
    expect receive("ann") == "You were quiet for too long.\n"
  })
}

test "a quiet player has 2 hours, however much news they get" with scenarios {
  with_server(() => {
    gather(["ann", "bob"])
    wait(1h)
    _ = send("bob", "say anyone there?")
    wait(59m)
    expect receive("ann") == "<bob> anyone there?\n"
    wait(2m)
    expect receive("ann") == "You were quiet for too long.\n"
    expect receive("bob").starts_with("ann has left.")
  })
}

test "a player who stops reading doesn't hold up the others" with scenarios {
  with_server(() => {
    _ = start_game(["ann", "bob", "cat"])
    _ = write_bytes("cat", "rules\n".repeat(500), 0s)
    _ = send("ann", "weigh hill")
    expect send("bob", "weigh hill").contains("Your secret order")
    wait(91s)
    expect receive("bob").contains("Storm 1 breaks")
  })
}

test "a player who stops reading loses their place" with scenarios {
  with_server(() => {
    gather(["ann", "bob"])
    _ = write_bytes("bob", "rules\n".repeat(500), 0s)
    wait(2m)
    expect receive("ann").starts_with("bob has left.")
  })
}

test "someone who keeps joining and leaving can't drive out a slow reader" with scenarios {
  with_server(() => {
    gather(["ann"])
    for visit in 0..700 { drop_in("visit{visit}") }
    expect not receive("ann").contains("You fell too far behind.")
    expect masked(send("ann", "look"))
      == "In town: ann. A game needs 2 more. {or_add_bot}" + key_line("ann")
  })
}

test "a shutdown doesn't wait for an idle player" with scenarios {
  with_server(() => {
    gather(["ann"])
    since = checkpoint()
    send_sigterm()
    expect since.exit_codes() == [0]
    expect checkpoint().at - since.at < 1000
    expect receive("ann") == "The server is shutting down.\n"
  })
}
