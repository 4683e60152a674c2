// These tests run the real main on a simulated network and clock. Each connection is named after
// its player.
import tasks
import server/scenarios { checkpoint, close, send_sigterm, wait, write_bytes }

pub const or_add_bot = "Wait, or type `add bot`.\n"
pub const type_start = "Type `start` to play.\n"
pub const mid_game = "That town is in the middle of a game. Try another: join NAME TOWN\n"
const too_busy = "Too many have just come and gone. Try again, or another town: join NAME TOWN\n"
pub const give_key = "To come back, give your key: join NAME TOWN KEY\n"
pub const still_open = "Your old connection is still open. Try again soon.\n"
pub const bob_is_back = "bob is back. In town: ann, cat, bob.\n"
const bob_has_left = "bob has left, and a bot takes over Birch. In town: ann, cat.\n"
pub const too_long_to_say = "That message is too long, so it wasn't sent.\n"
pub const key_advice = "To come back if you drop, type: join"

pub fn with_server(seconds: Int? = none, scenario: fn()) {
  var settings: List<Text> = ["--listen", "127.0.0.1:8090"]
  if seconds is some(given) { settings += ["--seconds", "{given}"] }
  scenarios.run(main, settings: settings.map(it => it[..]), scenario)
}

// Sends a line, and returns what has arrived for that player.
pub fn send(player: Str, line: Str) -> Text {
  write_bytes(player, "{line}\n", 200ms).bytes().utf8_lossy()
}

pub fn receive(player: Str) -> Text { write_bytes(player, "", 200ms).bytes().utf8_lossy() }

// The players join the town, and read all that they're told. Returns each one's key.
fn hand_out_keys(players: [Str], town: Str) -> Map<Text, Text> {
  var keys = Map<Text, Text>()
  for player in players { keys[player] = key_in(send(player, "join {player} {town}")) }
  for player in players { _ = receive(player) }
  keys
}

pub fn gather(players: [Str], town: Str = "main") { _ = hand_out_keys(players, town) }

// How a game began: when, in milliseconds, and with each player's key and first briefing.
pub data Start { town: Text, at: Int, keys: Map<Text, Text>, briefings: Map<Text, Text> }

// The `join` that a player was told to come back with.
pub fn Start.way_back(self, player: Str) -> Text { "join {player} {@town} {@keys[player]}" }

// The players gather, and the first adds the bots and starts. Everyone reads all that they're told.
pub fn start_game(players: [Str], town: Str = "main", bots: Int = 0) -> Start {
  keys = hand_out_keys(players, town)
  at = checkpoint().at
  var briefings = Map<Text, Text>()
  briefings[players[0]] = send(players[0], "add bot\n".repeat(bots) + "start")
  for player in players[1..] { briefings[player] = receive(player) }
  Start { town, at, keys, briefings }
}

// The pause has 10 seconds, and the server checks the clock every 250 ms.
pub fn wait_for_forecast() { wait(10s + 250ms) }

// Ends any connection that the player has, opens a new one and reads its welcome.
pub fn reconnect(player: Str) {
  close(player)
  _ = receive(player)
}

// Returns Bob's way back and the first storm's report, in the pause after it. He's a visitor again.
pub fn drop_bob_after_storm() -> (Text, Text) {
  rejoin = start_game(["ann", "bob", "cat"]).way_back("bob")
  for player in ["ann", "bob"] { _ = send(player, "weigh hill") }
  report = send("cat", "weigh hill")
  reconnect("bob")
  for player in ["ann", "cat"] { expect receive(player).ends_with(bob_has_left) }
  (rejoin, report)
}

// Bob drops and is back at once. Returns what he's told, once the others have heard of it.
fn drop_and_return(rejoin: Str) -> Text {
  reconnect("bob")
  news = send("bob", rejoin)
  for player in ["ann", "cat"] { expect receive(player).ends_with(bob_has_left + bob_is_back) }
  news
}

// Joins the town, sends the lines and quits, without waiting for a reply.
pub fn drop_in(connection: Str, lines: Str = "") {
  _ = write_bytes(connection, "join troublemaker\n{lines}quit\n", 1ms)
  wait(1ms)
  close(connection)
}

// The key in the line that a player was sent.
pub fn key_in(text: Str) -> Text {
  line = text.lines().first_where(it => it.starts_with(key_advice)) else panic("no key was sent")
  line.last_bytes(8)
}

// A key can't be predicted, so this puts KEY in its place, to compare with `key_line`.
pub fn masked(text: Str) -> Text { text.replace(key_in(text), "KEY") }

pub fn key_line(player: Str, town: Str = "main") -> Text { "{key_advice} {player} {town} KEY\n" }

pub fn forecast_in(briefing: Str) -> Text {
  briefing.lines().first_where(line => line.starts_with("Your secret forecast"))
    else panic("a briefing has a forecast")
}

// A district's row in a report. `flood` is for this storm, and `points` for the game so far.
pub data Row { player: Text, order: Text, flood: Int, points: Int }

pub fn row_of(district: Str, report: Str) -> Row {
  line = report.lines().first_where(it => it.starts_with(district) and it.contains("+"))
    else panic("a report has a row for each district")
  words = line.words().list()
  [.., flood, points] = words.filter_map(word => word.to_int()) else panic("a row has both")
  Row { player: words[1], order: words[3..words.size - 2].join(" "), flood, points }
}

// Who played the district, and what they ordered.
pub fn order_of(district: Str, report: Str) -> (Text, Text) {
  row = row_of(district, report)
  (row.player, row.order)
}

// In a town of three, a district can clear or close a main of either of the others.
pub fn has_order(district: Str, player: Str, report: Str) -> Bool {
  others = ["alder", "birch", "cedar"].filter(other => other != district.lower_ascii())
  mains = others.flat_map(other => ["clear {other}", "close {other}"])
  (mains + ["clear outfall", "weigh hill", "weigh quay"]).any(order => {
    order_of(district, report) == (player, order)
  })
}

fn has_birch_standing(text: Str, player: Str, points: Int, flooded: Int) -> Bool {
  text.lines().any(line => line.words().list().join(" ") == "Birch {player} {points} {flooded}")
}

test "a player who comes back in a pause is shown the standings" with scenarios {
  with_server(() => {
    (rejoin, report) = drop_bob_after_storm()
    birch = row_of("Birch", report)
    news = send("bob", rejoin.upper_ascii())
    expect news == bob_is_back + send("bob", "look")
    expect has_birch_standing(news, "bob", birch.points, birch.flood)
    expect news.ends_with("The next forecast comes in 10 seconds.\n")
    expect receive("ann") == bob_is_back and receive("cat") == bob_is_back
  })
}

test "a player who has come back plays the next storm like anyone else" with scenarios {
  with_server(() => {
    (rejoin, _) = drop_bob_after_storm()
    _ = send("bob", rejoin)
    wait(11s)
    expect forecast_in(receive("bob")).contains("on Birch Hill")
    expect receive("ann").contains("main to Birch Quay (bob)")

    _ = send("cat", "weigh hill")
    waiting = "ann has given an order. Waiting for bob.\n"
    expect send("ann", "weigh hill").ends_with(waiting)
    expect receive("bob").ends_with(waiting) and receive("cat") == waiting
    expect order_of("Birch", send("bob", "weigh quay")) == ("bob", "weigh quay")
  })
}

test "only a name that has a stand-in gets into a game" with scenarios {
  with_server(() => {
    (rejoin, _) = drop_bob_after_storm()
    _ = receive("visitor")
    for name in ["dan", "ann"] { expect send("visitor", "join {name}") == mid_game }
    expect send("visitor", "join bob*") == "A name is 1 to 12 letters or digits.\n"
    expect receive("ann") == "" and receive("cat") == ""

    expect send("bob", rejoin).starts_with(bob_is_back)
    expect send("visitor", "join bob") == mid_game
  })
}

test "a district keeps what each stand-in got, and the next game goes by the roll" with scenarios {
  with_server(() => {
    (rejoin, first_report) = drop_bob_after_storm()
    var flooded = row_of("Birch", first_report).flood
    _ = send("bob", "{rejoin}\nquit")
    for player in ["ann", "cat"] { expect receive(player) == bob_is_back + bob_has_left }
    for _ in 2..=4 {
      wait(11s)
      _ = send("ann", "weigh hill")
      report = send("cat", "weigh hill")
      expect has_order("Birch", "bob*", report)
      flooded += row_of("Birch", report).flood
    }

    reconnect("bob")
    _ = send("bob", rejoin)
    wait(11s)
    for player in ["ann", "cat"] { _ = send(player, "weigh hill") }
    ending = send("bob", "weigh hill")
    birch = row_of("Birch", ending)
    expect has_birch_standing(ending, "bob", birch.points, flooded + birch.flood)
    expect not ending.contains("bob*")
    expect ending.ends_with("\nIn town: ann, cat, bob. In 10 seconds, type `start` to play.\n")

    wait(11s)
    expect forecast_in(send("bob", "start")).contains("on Cedar Hill")
  })
}

test "coming back uses one of the town's arrivals" with scenarios {
  with_server(() => {
    (rejoin, _) = drop_bob_after_storm()
    dropped = checkpoint().at
    var returns = 0
    for _ in 0..12 {
      reply = send("bob", "{rejoin}\nquit")
      if reply.contains(bob_is_back) { returns += 1 } else { expect reply.contains(too_busy) }
      close("bob")
    }

    last_try = checkpoint().at
    expect last_try - dropped < 2000 and 7 <= returns < 12
    for player in ["ann", "cat"] {
      expect receive(player) == (bob_is_back + bob_has_left).repeat(returns)
    }

    wait(2s - Duration.from_ms(checkpoint().at - last_try))
    expect send("bob", rejoin).contains(bob_is_back)
  })
}

test "a player who comes back displaces no bot, and has the same district" with scenarios {
  with_server(() => {
    rejoin = start_game(["ann", "bob"], bots: 3).way_back("bob")
    for player in ["ann", "bob"] { _ = send(player, "weigh hill") }
    _ = receive("ann")
    _ = send("bob", "quit")
    expect receive("ann")
      == "bob has left, and a bot takes over Birch. In town: ann, bot-1, bot-2, bot-3.\n"

    reconnect("bob")
    back = "bob is back. In town: ann, bot-1, bot-2, bot-3, bob.\n"
    expect send("bob", rejoin).starts_with(back) and receive("ann") == back
    wait(11s)
    _ = send("ann", "weigh hill")
    report = send("bob", "weigh hill")
    expect forecast_in(report).contains("on Birch Hill")
    expect row_of("Birch", report).player == "bob" and row_of("Elder", report).player == "bot-3"
  })
}

test "a player comes back only to the town that they name, while it has a person" with scenarios {
  with_server(() => {
    rejoin = start_game(["ann", "bob"], "delft", bots: 1).way_back("bob")
    for player in ["ann", "bob"] { _ = send(player, "weigh hill") }
    reconnect("bob")
    expect send("bob", rejoin.replace("delft", "main")).starts_with("bob has joined. In town: bob.")
    reconnect("bob")
    expect send("bob", rejoin).starts_with("bob is back. In town: ann, bot-1, bob.")

    close("ann")
    reconnect("bob")
    expect send("bob", rejoin).starts_with("bob has joined. In town: bob.")
  })
}

test "of four who come back under one name at once, one gets in" with scenarios {
  with_server(() => {
    (rejoin, _) = drop_bob_after_storm()
    replies = simulate(only: [], () => tasks.map_index(4, i => send("p{i}", rejoin)))
    expect replies.count(reply => reply.contains(bob_is_back)) == 1
    expect replies.count(reply => reply.ends_with(still_open)) == 3
    expect receive("ann") == bob_is_back
  })
}

test "a player who comes back as the last order arrives is waited for, or else missed the storm"
    with scenarios {
  with_server(() => {
    game = start_game(["ann", "bob", "cat"])
    (rejoin, briefing) = (game.way_back("bob"), game.briefings["bob"])
    _ = send("ann", "weigh hill")
    reconnect("bob")
    replies = simulate(only: [], () => tasks.map_index(2, i => {
      if i == 0 { send("bob", rejoin) } else { send("cat", "weigh hill") }
    }))

    expect replies[0].starts_with(bob_is_back)
    is_in_time = replies[0].contains(forecast_in(briefing))
    _ = send("bob", "weigh quay")
    news = receive("ann")
    expect news.count(bob_is_back) == 1 and news.count("breaks ===") == 1
    expect if is_in_time {
      order_of("Birch", news) == ("bob", "weigh quay")
    } else {
      has_order("Birch", "bob*", news)
    }

    wait(11s)
    expect forecast_in(receive("bob")).contains("on Birch Hill")
  })
}

test "a player who comes back before ordering has their forecast, and is waited for"
    with scenarios {
  with_server(() => {
    game = start_game(["ann", "bob", "cat"])
    (rejoin, briefing) = (game.way_back("bob"), game.briefings["bob"])
    news = drop_and_return(rejoin)
    expect news.contains(forecast_in(briefing)) and not news.contains("\n>")

    for (player, order, awaited) in [
      ("cat", "weigh hill", "ann, bob"),
      ("bob", "weigh quay", "ann"),
    ] {
      waiting = "{player} has given an order. Waiting for {awaited}.\n"
      expect send(player, order) == "Your secret order: {order}.\n{waiting}"
      expect ["ann", "bob", "cat"].all(other => other == player or receive(other) == waiting)
    }

    expect order_of("Birch", send("ann", "weigh hill")) == ("bob", "weigh quay")
  })
}

test "a player who comes back and gives no order has none, unless they leave again" with scenarios {
  with_server(seconds: 5, () => {
    game = start_game(["ann", "bob", "cat"])
    (rejoin, deadline) = (game.way_back("bob"), game.at + 5000)
    reconnect("bob")
    wait(2s)
    expect send("bob", rejoin).contains("The storm breaks in 3 seconds")
    for player in ["ann", "cat"] { expect not send(player, "weigh hill").contains("breaks =") }
    if each(false, true) {
      _ = send("bob", "quit")
      expect has_order("Birch", "bob*", receive("ann"))
    } else {
      _ = receive("ann")

      // A `receive` listens for 200 ms, and the server checks the clock every 250.
      wait(Duration.from_ms(deadline - 210 - checkpoint().at))
      expect receive("ann") == ""
      wait(100ms)
      expect order_of("Birch", receive("ann")) == ("bob", "(none)")
    }
  })
}

test "a player who drops in a pause and comes back in the next storm can play it" with scenarios {
  with_server(() => {
    (rejoin, _) = drop_bob_after_storm()
    wait(11s)
    news = send("bob", rejoin)
    expect news.contains("Storm 2 of 5") and not news.contains("\n>")
    [hill, quay] = forecast_in(news).words().filter_map(word => word.to_int()) else panic("no rain")

    _ = send("cat", "weigh hill")
    waiting = "ann has given an order. Waiting for bob.\n"
    expect send("ann", "weigh hill").ends_with(waiting)
    expect receive("bob").ends_with(waiting) and receive("cat") == waiting
    expect send("bob", "weigh quay").contains("Birch     bob     {hill}+{quay} ")
  })
}

test "a player who comes back after ordering has their forecast and order, which stands"
    with scenarios {
  with_server(() => {
    game = start_game(["ann", "bob", "cat"])
    (rejoin, briefing) = (game.way_back("bob"), game.briefings["bob"])
    _ = send("bob", "clear outfall")
    for _ in 0..each(1, 2) {
      news = drop_and_return(rejoin)
      expect news.contains(forecast_in(briefing)) and news.contains("\n> clear outfall")
    }

    // As ever, the others don't hear of a change.
    order = each("clear outfall", "weigh quay")
    if order != "clear outfall" { expect send("bob", order) == "Your secret order: {order}.\n" }
    expect send("ann", "weigh hill")
      == "Your secret order: weigh hill.\nann has given an order. Waiting for cat.\n"
    expect order_of("Birch", send("cat", "weigh hill")) == ("bob", order)
  })
}
