// A town is a group of players who play together, and what each of them has yet to be told. Its
// methods are given the time, so that claims can speak of it.
part town/roll, town/added_bots, town/coming_back
part specs/town, secrets

import rate_limit { Bucket, BucketLimit }
import ./bots { Skill }
import ./command { Action, Name }
import ./drains { district_name, max_districts, min_districts }
import ./game { Game, returns_look_alike, stand_ins_look_alike, storms_per_game }
import ./keepers { Keeper }
import ./keyring { Keyring }
import ./outbox { Outbox, no_mail }
import ./screens
import ./speech { is_speech }

// The pause after a storm gives players time to read the report. It also means that an order which
// just misses one storm is refused, and isn't taken for the next, even in a new game.
const pause = 10s

// Without this, one player's talk could scroll the drains off the others' screens. It counts lines.
const talk_limit = BucketLimit { n: 1, per: 2s, burst: 5 }

type Player { name: Name, talk: Bucket, outbox: Outbox = Outbox {} }

pub type Town {
  time_to_order: Duration,
  arrivals: Bucket,
  keys: Keyring,
  spare_talk: List<Bucket> = [],  // The allowances of those who left, which newcomers take over.
  players: List<Player> = [],  // The people who are still connected.
  roll: List<Keeper> = [],  // Those people and the bots that were added, in the order they came.
  game: Game? = none,
  deadline: MonotonicTime? = none,    // When the game next moves on by itself.
  last_break: MonotonicTime? = none,  // When a storm last broke, in this game or an earlier one.
}
  // No two players have the same name.
  claim every i in 0..@players.size {
    every j in 0..i { @players[i].name != @players[j].name }
  }

  // Bots count toward the five.
  claim @roll.size <= 5

  // Each person is on the roll. No stand-in is, but it has room for their people to come back.
  claim every player in @players { @roll.has(:person(player.name)) }
  claim @roll.count(keeper => keeper is :stand_in(_)) == 0
  claim @places_held() <= 5

  // A game never waits without a deadline.
  claim @game is none or @deadline is not none

  // Between a game's storms, that deadline leaves 10 seconds after the last one.
  claim if @game is not none and @coming_storm() is none {
    @deadline is some(due) and @has_paused_by(due)
  }

  // No other method forecasts or breaks a storm, and these three each claim `keeps_pause`.
  claim every pub method except [act, leave, keep_time] {
    @coming_storm() == (old self).coming_storm() and @last_break == old @last_break
  }

  claim every pub method { @time_to_order == old @time_to_order }

  // Keys change only when someone joins between games.
  claim every pub method except [join] { identical(@keys, old @keys) }
  claim every pub method { old @game is none or identical(@keys, old @keys) }

  // Once a storm is forecast, nothing but its breaking can replace it or move its deadline.
  claim every pub method {
    if (old self).coming_storm() is not none and @coming_storm() is not none {
      @coming_storm() == (old self).coming_storm() and @deadline == old @deadline
    }
  }

  // A storm only ever waits for a person who is still connected. A new town has no storm.
  claim every pub method {
    if (old self).waits_only_for_people() { @waits_only_for_people() }
  }

  // A game goes on until its fifth storm, and only a storm's breaking changes its scores.
  claim every pub method { @carries_on_game(old self) }

  // Nobody can take a district from a person who is still connected, or from a bot that was added.
  claim every pub method { @ousts_nobody(old self) }

  // Only `join`, which asks for a key, lets anyone in or takes a district from a stand-in.
  claim every pub method except [join] { @keeps_stand_ins(old self) }
  claim every pub method except [join, leave] { @names() == (old self).names() }

pub fn Town.new(name: Name, time_to_order: Duration, now: MonotonicTime) -> Town {
  claim result.last_break is none and result.game is none

  Town { time_to_order, arrivals: Bucket.full(arrival_limit, now), keys: Keyring(name) }
}

pub fn Town.is_empty(self) -> Bool { @players.is_empty() }

fn Town.is_connected(self, name: Name) -> Bool { @players.any(player => player.name == name) }

pub fn Town.act(edit self, name: Name, action: Action, now: MonotonicTime) {
  claim @allows_time_to_order(old self, now)
  claim @tells_only_briefings(old self, "{name} has started the game.\n", now)
  claim @has_waited_for_others(old self, name)
  claim @keeps_pause(old self, now)
  claim if action is :start and (old self).is_ready_to_start(now) { @coming_storm() == 1 }
  claim if action is :say(_) { @tells_others_only_speech(old self, name) }

  match action {
    :start => @start(name, now)
    :order(verb, target) => @give_order(name, verb, target, now)
    :say(message) => @say(name, message, now)
    :look => @look(name, now)
    :add_bot(skill) => @add_bot(name, skill, now)
    :remove_bot => @remove_bot(name, now)
  }
}

pub fn Town.is_due(self, now: MonotonicTime) -> Bool { @deadline is some(due) and due <= now }

// If the deadline has passed, this breaks the storm without the missing orders, or ends the pause.
pub fn Town.keep_time(edit self, now: MonotonicTime) {
  claim @allows_time_to_order(old self, now)
  claim @tells_only_briefings(old self, "", now)
  claim @keeps_pause(old self, now)

  // A storm breaks if its deadline has come, whatever its players have done, and otherwise waits.
  claim if (old self).coming_storm() is not none {
    old @deadline is some(due) and (@coming_storm() is none) == (now >= due)
  }

  if not @is_due(now) { return }
  if @running_game().is_planning() { @break_storm(now) } else { @forecast_storm(now) }
}

fn Town.say(edit self, name: Name, message: Str, now: MonotonicTime) {
  // Only the speaker's allowance is used.
  claim @players.size == (old @players).size
  claim every at, was in old @players {
    @players[at].name == was.name and (was.name == name or @players[at].talk == was.talk)
  }

  lines = speech.wrap(message)

  // This fails if even a full allowance wouldn't cover the lines.
  decision = @player(name).talk.try_take_many(talk_limit, now, lines.size) catch _ {
    return @tell(name, "That message is too long, so it wasn't sent.\n")
  }

  match decision {
    :allowed => @tell_everyone(speech.sign(lines, name))
    :wait(_) => @tell(name, "You're talking too fast, so that wasn't sent.\n")
  }
}

fn Town.start(edit self, name: Name, now: MonotonicTime) {
  claim if (old self).is_ready_to_start(now) { @coming_storm() == 1 }
  claim @tells_only_briefings(old self, "{name} has started the game.\n", now)

  if @game is not none { return @tell(name, "The game has already started.\n") }
  if @roll.size < min_districts or @pause_left(now) is not none {
    return @tell(name, "{@roll_call(now)}\n")
  }

  @tell_everyone("{name} has started the game.\n")
  @game = Game(@roll)
  @deadline = now
  @forecast_storm(now)
}

fn Town.forecast_storm(edit self, now: MonotonicTime) {
  // Each player is sent their own briefing, and nothing else.
  claim @players.size == (old @players).size
  claim every at, was in old @players { is_told(was, @situation(was.name, now), @players[at]) }

  @running_game().forecast_storm()
  @deadline = now + @time_to_order
  briefings = @players.map(player => @situation(player.name, now))
  for at, edit player in @players { player.outbox.add(briefings[at]) }
}

// The others hear only that a player has given an order, and not if they change it.
fn Town.give_order(edit self, name: Name, verb: Str, target: Str, now: MonotonicTime) {
  claim @ousts_nobody(old self)
  claim @has_waited_for_others(old self, name)
  claim if (old self).waits_only_for_people() { @waits_only_for_people() }
  claim @carries_on_game(old self)
  claim @keeps_pause(old self, now)

  edit game = @game else return @tell(name, "The game hasn't started. {@roll_call(now)}\n")
  is_first = not game.has_ordered(name)
  wording = game.give_order(name, verb, target) catch refusal {
    return @tell(name, "{refusal.advice}\n")
  }

  @tell(name, "Your secret order: {wording}.\n")
  if is_first and not @yet_to_order().is_empty() {
    @tell_everyone("{name} has given an order. Waiting for {@yet_to_order().join(", ")}.\n")
  }

  @break_storm_if_all_ordered(now)
}

fn Town.yet_to_order(self) -> List<Text> { @running_game().yet_to_order(@names()) }

fn Town.break_storm_if_all_ordered(edit self, now: MonotonicTime) {
  claim @players.size == (old @players).size
  claim every at, was in old @players { @players[at].name == was.name }
  claim if old @game is some(was) and @game is some(game) { game.players == was.players }
  claim (@coming_storm() is not none) == (old self).awaits_someone()
  claim if (old self).coming_storm() is not none and (old self).yet_to_order().is_empty() {
    @coming_storm() is none
  } else {
    identical(self, old self)
  }

  claim @carries_on_game(old self)
  claim @keeps_pause(old self, now)

  if @game?.is_planning() == true and @yet_to_order().is_empty() { @break_storm(now) }
}

fn Town.break_storm(edit self, now: MonotonicTime) {
  // This reveals the secrets, so nobody can bring it on while another still has time to order.
  proved require (@deadline is some(due) and now >= due)
    or (@game is some(planned) and every player in @players { planned.has_ordered(player.name) })
  claim @carries_on_game(old self)
  claim @last_break == now

  report = @running_game().break_storm()
  @last_break = now
  @deadline = now + pause
  game = @running_game()
  for edit player in @players {
    player.outbox.add("\n=== Storm {game.storm} breaks ===\n")
    player.outbox.add(screens.aftermath(report, game.seat(player.name), game.names(), game.totals))
  }

  if game.is_over() { return @end_game(now) }
  @tell_everyone("The next forecast comes in {@time_left(now)}.\n")
}

fn Town.end_game(edit self, now: MonotonicTime) {
  game = @game.take() else panic("only a game can end")
  @deadline = none
  @tell_everyone("\n=== The sky clears ===\n{screens.standings(game.names(), game.totals)}")
  @tell_everyone("{screens.winners(game.names(), game.totals)}{@roll_call(now)}\n")
}

fn Town.look(edit self, name: Name, now: MonotonicTime) {
  @tell(name, @situation(name, now))
  if @game is none { @show_key(name) }
}

// The state of the town or its game, as this player may see it.
fn Town.situation(self, name: Name, now: MonotonicTime) -> Text {
  game = @game else return "{@roll_call(now)}\n"
  view = game.view(name) else {
    standings = screens.standings(game.names(), game.totals)
    return "{standings}The next forecast comes in {@time_left(now)}.\n"
  }

  "\n=== Storm {game.storm} of {storms_per_game} ===\n{screens.briefing(view, game.names())}"
    + "The storm breaks in {@time_left(now)}, or when everyone has given an order.\n"
}

fn Town.time_left(self, now: MonotonicTime) -> Text {
  due = @deadline else panic("a game has a deadline")

  // The deadline may have passed since the last `keep_time`.
  in_seconds(max(due - now, 0s))
}

// How much remains of the pause after the last storm, if any does.
fn Town.pause_left(self, now: MonotonicTime) -> Duration? {
  ends = (try @last_break) + pause
  if now < ends { ends - now } else { none }
}

// This rounds up.
fn in_seconds(time: Duration) -> Text {
  time.micros().ceil_div(1_000_000).with_noun("second", "seconds")
}

fn Town.roll_call(self, now: MonotonicTime) -> Text {
  present = "In town: {@roll.map(keeper => keeper.name()).join(", ")}."
  missing = min_districts - @roll.size
  if @game is not none { return present }
  if missing > 0 {
    "{present} A game needs {missing} more. Wait, or type `add bot`."
  } else if @pause_left(now) is some(left) {
    "{present} In {in_seconds(left)}, type `start` to play."
  } else {
    "{present} Type `start` to play."
  }
}

fn Town.names(self) -> List<Text> { @players.map(player => "{player.name}") }

fn Town.running_game(self) -> edit Game { @game else panic("a game is under way") }

pub fn Town.has_output(self, name: Name) -> Bool { not @player(name).outbox.text.is_empty() }

pub fn Town.take_outbox(edit self, name: Name) -> Outbox {
  replace(edit @player(name).outbox, Outbox {})
}

pub fn Town.tell(edit self, name: Name, text: Str) {
  claim @players.size == (old @players).size and @names() == (old self).names()
  claim every at, was in old @players {
    if was.name == name { is_told(was, text, @players[at]) } else { @players[at] == was }
  }

  @player(name).outbox.add(text)
}

fn Town.tell_everyone(edit self, text: Str) {
  claim @players.size == (old @players).size and @names() == (old self).names()
  claim every at, was in old @players { is_told(was, text, @players[at]) }

  for edit player in @players { player.outbox.add(text) }
}

fn Town.player(self, name: Name) -> edit Player {
  @players.first_where(player => player.name == name) else panic("a player stays until they leave")
}
