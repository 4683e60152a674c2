// What the tests in scenes/ share. They run the real main on a simulated network and clock, and
// each connection is named after its player.
import server/scenarios { checkpoint, close, wait, write_bytes }
import ./keyring { key_advice, key_in }

pub const or_add_bot = "Wait, or type `add bot`.\n"
pub const type_start = "Type `start` to play.\n"
pub const mid_game = "That town is in the middle of a game. Try another: join NAME TOWN\n"

pub const too_busy =
  "Too many have just come and gone. Try again, or another town: join NAME TOWN\n"

pub const give_key = "To come back, give your key: join NAME TOWN KEY\n"
pub const still_open = "Your old connection is still open. Try again soon.\n"
pub const bob_is_back = "bob is back. In town: ann, cat, bob.\n"
pub const bob_has_left = "bob has left, and a bot takes over Birch. In town: ann, cat.\n"
pub const too_long_to_say = "That message is too long, so it wasn't sent.\n"

pub fn with_server(seconds: Int? = none, scenario: fn()) {
  var settings: List<Text> = ["--listen", "127.0.0.1:8090"]
  if seconds is some(given) { settings += ["--seconds", "{given}"] }
  scenarios.run(main, settings: settings.map(it => it[..]), scenario)
}

// Sends a line, and returns what has arrived for that player.
pub fn send(player: Str, line: Str) -> Text {
  write_bytes(player, "{line}\n", 200ms).bytes().utf8_lossy()
}

pub fn receive(player: Str) -> Text { write_bytes(player, "", 200ms).bytes().utf8_lossy() }

// The players join the town, and read all that they're told. Returns each one's key.
fn hand_out_keys(players: [Str], town: Str) -> Map<Text, Text> {
  var keys = Map<Text, Text>()
  for player in players { keys[player] = key_in(send(player, "join {player} {town}")) }
  for player in players { _ = receive(player) }
  keys
}

pub fn gather(players: [Str], town: Str = "main") { _ = hand_out_keys(players, town) }

// How a game began: when, in milliseconds, and with each player's key and first briefing.
pub data Start { town: Text, at: Int, keys: Map<Text, Text>, briefings: Map<Text, Text> }

// The `join` that a player was told to come back with.
pub fn Start.way_back(self, player: Str) -> Text { "join {player} {@town} {@keys[player]}" }

// The players gather, and the first adds the bots and starts. Everyone reads all that they're told.
pub fn start_game(players: [Str], town: Str = "main", bots: Int = 0) -> Start {
  keys = hand_out_keys(players, town)
  at = checkpoint().at
  var briefings = Map<Text, Text>()
  briefings[players[0]] = send(players[0], "add bot\n".repeat(bots) + "start")
  for player in players[1..] { briefings[player] = receive(player) }
  Start { town, at, keys, briefings }
}

// The pause has 10 seconds, and the server checks the clock every 250 ms.
pub fn wait_for_forecast() { wait(10s + 250ms) }

// Ends any connection that the player has, opens a new one and reads its welcome.
pub fn reconnect(player: Str) {
  close(player)
  _ = receive(player)
}

// Returns Bob's way back and the first storm's report, in the pause after it. He's a visitor again.
pub fn drop_bob_after_storm() -> (Text, Text) {
  rejoin = start_game(["ann", "bob", "cat"]).way_back("bob")
  for player in ["ann", "bob"] { _ = send(player, "weigh hill") }
  report = send("cat", "weigh hill")
  reconnect("bob")
  for player in ["ann", "cat"] { expect receive(player).ends_with(bob_has_left) }
  (rejoin, report)
}

// Joins the town, sends the lines and quits, without waiting for a reply.
pub fn drop_in(connection: Str, lines: Str = "") {
  _ = write_bytes(connection, "join troublemaker\n{lines}quit\n", 1ms)
  wait(1ms)
  close(connection)
}

// A key can't be predicted, so this puts KEY in its place, to compare with `key_line`.
pub fn masked(text: Str) -> Text { text.replace(key_in(text), "KEY") }

pub fn key_line(player: Str, town: Str = "main") -> Text { "{key_advice} {player} {town} KEY\n" }

pub fn forecast_in(briefing: Str) -> Text {
  briefing.lines().first_where(line => line.starts_with("Your secret forecast"))
    else panic("a briefing has a forecast")
}

// A district's row in a report. `flood` is for this storm, and `points` for the game so far.
pub data Row { player: Text, order: Text, flood: Int, points: Int }

pub fn row_of(district: Str, report: Str) -> Row {
  line = report.lines().first_where(it => it.starts_with(district) and it.contains("+"))
    else panic("a report has a row for each district")
  words = line.words().list()
  [.., flood, points] = words.filter_map(word => word.to_int()) else panic("a row has both")
  Row { player: words[1], order: words[3..words.size - 2].join(" "), flood, points }
}

// Who played the district, and what they ordered.
pub fn order_of(district: Str, report: Str) -> (Text, Text) {
  row = row_of(district, report)
  (row.player, row.order)
}

// In a town of three, a district can clear or close a main of either of the others.
pub fn has_order(district: Str, player: Str, report: Str) -> Bool {
  others = ["alder", "birch", "cedar"].filter(other => other != district.lower_ascii())
  mains = others.flat_map(other => ["clear {other}", "close {other}"])
  (mains + ["clear outfall", "weigh hill", "weigh quay"]).any(order => {
    order_of(district, report) == (player, order)
  })
}
