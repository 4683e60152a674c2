// A town is a group of players who play together, and what each of them has yet to be told. Its
// methods are given the time, so that claims can speak of it.
part specs/town, secrets

import rate_limit { Bucket, BucketLimit }
import ./bots { Skill }
import ./command { Action, Name }
import ./drains { district_name, max_districts, min_districts }
import ./game { Game, returns_look_alike, stand_ins_look_alike, storms_per_game }
import ./keepers { Keeper }
import ./keyring { Keyring }
import ./outbox { Outbox, no_mail }
import ./screens
import ./speech { is_speech }

// The pause after a storm gives players time to read the report. It also means that an order which
// just misses one storm is refused, and isn't taken for the next, even in a new game.
const pause = 10s

// Without this, one player's talk could scroll the drains off the others' screens. It counts lines.
const talk_limit = BucketLimit { n: 1, per: 2s, burst: 5 }

// Everyone hears of each arrival and departure, so those need a limit too. This one lets a full
// town gather, and then all reconnect at once.
const arrival_limit = BucketLimit { n: 1, per: 2s, burst: 2 * max_districts }

type Player { name: Name, talk: Bucket, outbox: Outbox = Outbox {} }

pub type Town {
  time_to_order: Duration,
  arrivals: Bucket,
  keys: Keyring,
  spare_talk: List<Bucket> = [],  // The allowances of those who left, which newcomers take over.
  players: List<Player> = [],  // The people who are still connected.
  roll: List<Keeper> = [],  // Those people and the bots that were added, in the order they came.
  game: Game? = none,
  deadline: MonotonicTime? = none,    // When the game next moves on by itself.
  last_break: MonotonicTime? = none,  // When a storm last broke, in this game or an earlier one.
}
  // No two players have the same name.
  claim every i in 0..@players.size {
    every j in 0..i { @players[i].name != @players[j].name }
  }

  // Bots count toward the five.
  claim @roll.size <= 5

  // Each person is on the roll. No stand-in is, but it has room for their people to come back.
  claim every player in @players { @roll.has(:person(player.name)) }
  claim @roll.count(keeper => keeper is :stand_in(_)) == 0
  claim @places_held() <= 5

  // A game never waits without a deadline.
  claim @game is none or @deadline is not none

  // Between a game's storms, that deadline leaves 10 seconds after the last one.
  claim if @game is not none and @coming_storm() is none {
    @deadline is some(due) and @has_paused_by(due)
  }

  // No other method forecasts or breaks a storm, and these three each claim `keeps_pause`.
  claim every pub method except [act, leave, keep_time] {
    @coming_storm() == (old self).coming_storm() and @last_break == old @last_break
  }

  claim every pub method { @time_to_order == old @time_to_order }

  // Keys change only when someone joins between games.
  claim every pub method except [join] { identical(@keys, old @keys) }
  claim every pub method { old @game is none or identical(@keys, old @keys) }

  // Once a storm is forecast, nothing but its breaking can replace it or move its deadline.
  claim every pub method {
    if (old self).coming_storm() is not none and @coming_storm() is not none {
      @coming_storm() == (old self).coming_storm() and @deadline == old @deadline
    }
  }

  // A storm only ever waits for a person who is still connected. A new town has no storm.
  claim every pub method {
    if (old self).waits_only_for_people() { @waits_only_for_people() }
  }

  // A game goes on until its fifth storm, and only a storm's breaking changes its scores.
  claim every pub method { @carries_on_game(old self) }

  // Nobody can take a district from a person who is still connected, or from a bot that was added.
  claim every pub method { @ousts_nobody(old self) }

  // Only `join`, which asks for a key, lets anyone in or takes a district from a stand-in.
  claim every pub method except [join] { @keeps_stand_ins(old self) }
  claim every pub method except [join, leave] { @names() == (old self).names() }

pub table Refusal | advice: Str {
  name_taken      | "That name is taken."
  town_full       | "That town is full. Try another: join NAME TOWN"
  game_under_way  | "That town is in the middle of a game. Try another: join NAME TOWN"
  key_needed      | "To come back, give your key: join NAME TOWN KEY"
  still_connected | "Your old connection is still open. Try again soon."
  too_busy        | "Too many have just come and gone. Try again, or another town: join NAME TOWN"
}

pub fn Town.new(name: Name, time_to_order: Duration, now: MonotonicTime) -> Town {
  claim result.last_break is none and result.game is none

  Town { time_to_order, arrivals: Bucket.full(arrival_limit, now), keys: Keyring(name) }
}

pub fn Town.is_empty(self) -> Bool { @players.is_empty() }

pub fn Town.join(edit self, name: Name, now: MonotonicTime, key: Text? = none) fails Refusal {
  // Nobody gets into a game without the key that goes with their name.
  claim if succeeds and old @game is not none { (old @keys).is_key_of(name, key) }

  // Nobody is told that a town is full if it has a bot, or a game in which one may be standing in.
  claim if fails :town_full {
    @game is none and @roll.size == 5 and every keeper in @roll { keeper is not :bot(_, _) }
  }

  // A refusal displaces no bot.
  claim if fails {
    @roll == old @roll and @players == old @players and @game == old @game
  }

  // Whoever joins, those who are here keep their keys, and no deadline moves.
  claim every player in old @players { @keys.has_same_key(old @keys, player.name) }
  claim @deadline == old @deadline

  // A refusal over a key, or over an old connection, doesn't even use an arrival.
  claim if fails :key_needed or fails :still_connected { identical(self, old self) }

  // Nobody gets in under the name of someone who's still connected.
  claim if succeeds {
    every player in old @players { player.name != name }
  }

  // Someone who gets into a game takes over from their own stand-in, and displaces nobody.
  claim if succeeds and old @game is some(was) {
    @game is some(game) and game.hands_back(was, name) and @roll == old @roll + [:person(name)]
  }

  // Only they are shown their briefing.
  claim if succeeds and old @game is not none { @tells_of_return(old self, name, now) }

  // Only a lack of arrivals keeps out someone who has left, has a stand-in and gives their key.
  claim if old @game is some(was) and was.players.has(:stand_in(name)) {
    succeeds
      or fails :too_busy
      or not (old @keys).is_key_of(name, key)
      or any player in old @players { player.name == name }
  }

  if @game is not none { return @come_back(name, key, now) }
  if @is_full() and @newest_bot() is none { fail Refusal.town_full }
  if @is_connected(name) { fail Refusal.name_taken }
  if @arrivals.try_take(arrival_limit, now) is not :allowed { fail Refusal.too_busy }
  if @is_full() { @dismiss_newest_bot(now) }
  @keys.issue(name, present: @names())
  @admit(name, now)
  @announce_arrival(name, now)
  @show_key(name)
}

// The only way into a game that has begun is in place of one's own stand-in, with one's key.
fn Town.come_back(edit self, name: Name, key: Text?, now: MonotonicTime) fails Refusal {
  require not @is_empty()  // A town goes when its last person does.
  claim if succeeds { @tells_of_return(old self, name, now) }

  has_key = @keys.accepts(name, key)
  if @is_connected(name) and has_key { fail Refusal.still_connected }
  if @is_connected(name) or not @running_game().has_stand_in_for(name) {
    fail Refusal.game_under_way
  }

  if not has_key { fail Refusal.key_needed }
  if @arrivals.try_take(arrival_limit, now) is not :allowed { fail Refusal.too_busy }
  @running_game().hand_back(name)
  @admit(name, now)
  @tell_everyone(@news_of_return(name, now))
  @tell(name, @situation(name, now))
}

fn Town.news_of_return(self, name: Name, now: MonotonicTime) -> Text {
  "{name} is back. {@roll_call(now)}\n"
}

fn Town.is_connected(self, name: Name) -> Bool { @players.any(player => player.name == name) }

fn Town.admit(edit self, name: Name, now: MonotonicTime) {
  proved require not @is_connected(name) and @places_held() < 5

  talk = @spare_talk.pop() else Bucket.full(talk_limit, now)
  @players.push(Player { name, talk })
  @roll.push(:person(name))
}

fn Town.is_full(self) -> Bool { @roll.size >= max_districts }

fn Town.announce_arrival(edit self, name: Str, now: MonotonicTime) {
  @tell_everyone("{name} has joined. {@roll_call(now)}\n")
}

pub fn Town.leave(edit self, name: Name, now: MonotonicTime) {
  // It lets nobody in, and moves no deadline unless it breaks a storm.
  claim @players.all(player => (old self).is_connected(player.name))
  claim @coming_storm() != (old self).coming_storm() or @deadline == old @deadline

  claim @has_waited_for_others(old self, name)
  claim @keeps_pause(old self, now)
  claim (@coming_storm() is not none) == (old self).awaits_other_than(name)
  claim if @coming_storm() is not none {
    @game is some(game) and old @game is some(was) and game.hands_over(was, name)
  }

  var news = "{name} has left"
  if @game is some(game) {
    news.add(", and a bot takes over {district_name(game.seat(name))}")
  }

  @give_up_place(name)
  @tell_everyone("{news}. {@roll_call(now)}\n")
  @break_storm_if_all_ordered(now)
}

fn Town.give_up_place(edit self, name: Name) {
  claim @ousts_nobody(old self) and @carries_on_game(old self)
  claim @awaits_someone() == (old self).awaits_other_than(name)
  claim @players == (old @players).filter(player => player.name != name)
  claim @roll == (old @roll).filter(keeper => not keeper.is_person(name))
  claim (old @players).find_where(player => player.name == name) is some(at)
    and @spare_talk == old @spare_talk + [(old @players)[at].talk]
  claim if old @game is some(was) {
    @game is some(game) and game.hands_over(was, name)
  } else {
    @game is none
  }

  @spare_talk.push(@player(name).talk)
  @players.retain(player => player.name != name)
  @roll.retain(keeper => not keeper.is_person(name))
  if edit @game is some(game) { game.hand_to_stand_in(name) }
}

pub fn Town.act(edit self, name: Name, action: Action, now: MonotonicTime) {
  claim @allows_time_to_order(old self, now)
  claim @tells_only_briefings(old self, "{name} has started the game.\n", now)
  claim @has_waited_for_others(old self, name)
  claim @keeps_pause(old self, now)
  claim if action is :start and (old self).is_ready_to_start(now) { @coming_storm() == 1 }
  claim if action is :say(_) { @tells_others_only_speech(old self, name) }

  match action {
    :start => @start(name, now)
    :order(verb, target) => @give_order(name, verb, target, now)
    :say(message) => @say(name, message, now)
    :look => @look(name, now)
    :add_bot(skill) => @add_bot(name, skill, now)
    :remove_bot => @remove_bot(name, now)
  }
}

pub fn Town.is_due(self, now: MonotonicTime) -> Bool { @deadline is some(due) and due <= now }

// If the deadline has passed, this breaks the storm without the missing orders, or ends the pause.
pub fn Town.keep_time(edit self, now: MonotonicTime) {
  claim @allows_time_to_order(old self, now)
  claim @tells_only_briefings(old self, "", now)
  claim @keeps_pause(old self, now)

  // A storm breaks if its deadline has come, whatever its players have done, and otherwise waits.
  claim if (old self).coming_storm() is not none {
    old @deadline is some(due) and (@coming_storm() is none) == (now >= due)
  }

  if not @is_due(now) { return }
  if @running_game().is_planning() { @break_storm(now) } else { @forecast_storm(now) }
}

fn Town.say(edit self, name: Name, message: Str, now: MonotonicTime) {
  // Only the speaker's allowance is used.
  claim @players.size == (old @players).size
  claim every at, was in old @players {
    @players[at].name == was.name and (was.name == name or @players[at].talk == was.talk)
  }

  lines = speech.wrap(message)

  // This fails if even a full allowance wouldn't cover the lines.
  decision = @player(name).talk.try_take_many(talk_limit, now, lines.size) catch _ {
    return @tell(name, "That message is too long, so it wasn't sent.\n")
  }

  match decision {
    :allowed => @tell_everyone(speech.sign(lines, name))
    :wait(_) => @tell(name, "You're talking too fast, so that wasn't sent.\n")
  }
}

fn Town.add_bot(edit self, name: Name, skill: Skill, now: MonotonicTime) {
  if @game is not none { return @tell(name, "Wait until this game ends.\n") }
  if @is_full() { return @tell(name, "The town is full.\n") }
  if @arrivals.try_take(arrival_limit, now) is not :allowed {
    return @tell(name, "Too many have just come and gone. Try again soon.\n")
  }

  bot = Keeper.bot(skill, @roll.count(keeper => keeper is :bot(_, _)) + 1)
  @roll.push(bot)
  @announce_arrival(bot.name(), now)
}

fn Town.remove_bot(edit self, name: Name, now: MonotonicTime) {
  if @game is not none { return @tell(name, "Wait until this game ends.\n") }
  if @newest_bot() is none { return @tell(name, "There's no bot to remove.\n") }
  @dismiss_newest_bot(now)
}

// Its place in the roll.
fn Town.newest_bot(self) -> Int? { @roll.find_last_where(keeper => keeper is :bot(_, _)) }

// Only the newest ever leaves, so the others keep their numbers.
fn Town.dismiss_newest_bot(edit self, now: MonotonicTime) {
  bot = @roll.remove(@newest_bot() else panic("the town has a bot"))
  @tell_everyone("{bot.name()} has left. {@roll_call(now)}\n")
}

fn Town.start(edit self, name: Name, now: MonotonicTime) {
  claim if (old self).is_ready_to_start(now) { @coming_storm() == 1 }
  claim @tells_only_briefings(old self, "{name} has started the game.\n", now)

  if @game is not none { return @tell(name, "The game has already started.\n") }
  if @roll.size < min_districts or @pause_left(now) is not none {
    return @tell(name, "{@roll_call(now)}\n")
  }

  @tell_everyone("{name} has started the game.\n")
  @game = Game(@roll)
  @deadline = now
  @forecast_storm(now)
}

fn Town.forecast_storm(edit self, now: MonotonicTime) {
  // Each player is sent their own briefing, and nothing else.
  claim @players.size == (old @players).size
  claim every at, was in old @players { is_told(was, @situation(was.name, now), @players[at]) }

  @running_game().forecast_storm()
  @deadline = now + @time_to_order
  briefings = @players.map(player => @situation(player.name, now))
  for at, edit player in @players { player.outbox.add(briefings[at]) }
}

// The others hear only that a player has given an order, and not if they change it.
fn Town.give_order(edit self, name: Name, verb: Str, target: Str, now: MonotonicTime) {
  claim @ousts_nobody(old self)
  claim @has_waited_for_others(old self, name)
  claim if (old self).waits_only_for_people() { @waits_only_for_people() }
  claim @carries_on_game(old self)
  claim @keeps_pause(old self, now)

  edit game = @game else return @tell(name, "The game hasn't started. {@roll_call(now)}\n")
  is_first = not game.has_ordered(name)
  wording = game.give_order(name, verb, target) catch refusal {
    return @tell(name, "{refusal.advice}\n")
  }

  @tell(name, "Your secret order: {wording}.\n")
  if is_first and not @yet_to_order().is_empty() {
    @tell_everyone("{name} has given an order. Waiting for {@yet_to_order().join(", ")}.\n")
  }

  @break_storm_if_all_ordered(now)
}

fn Town.yet_to_order(self) -> List<Text> { @running_game().yet_to_order(@names()) }

fn Town.break_storm_if_all_ordered(edit self, now: MonotonicTime) {
  claim @players.size == (old @players).size
  claim every at, was in old @players { @players[at].name == was.name }
  claim if old @game is some(was) and @game is some(game) { game.players == was.players }
  claim (@coming_storm() is not none) == (old self).awaits_someone()
  claim if (old self).coming_storm() is not none and (old self).yet_to_order().is_empty() {
    @coming_storm() is none
  } else {
    identical(self, old self)
  }

  claim @carries_on_game(old self)
  claim @keeps_pause(old self, now)

  if @game?.is_planning() == true and @yet_to_order().is_empty() { @break_storm(now) }
}

fn Town.break_storm(edit self, now: MonotonicTime) {
  // This reveals the secrets, so nobody can bring it on while another still has time to order.
  proved require (@deadline is some(due) and now >= due)
    or (@game is some(planned) and every player in @players { planned.has_ordered(player.name) })
  claim @carries_on_game(old self)
  claim @last_break == now

  report = @running_game().break_storm()
  @last_break = now
  @deadline = now + pause
  game = @running_game()
  for edit player in @players {
    player.outbox.add("\n=== Storm {game.storm} breaks ===\n")
    player.outbox.add(screens.aftermath(report, game.seat(player.name), game.names(), game.totals))
  }

  if game.is_over() { return @end_game(now) }
  @tell_everyone("The next forecast comes in {@time_left(now)}.\n")
}

fn Town.end_game(edit self, now: MonotonicTime) {
  game = @game.take() else panic("only a game can end")
  @deadline = none
  @tell_everyone("\n=== The sky clears ===\n{screens.standings(game.names(), game.totals)}")
  @tell_everyone("{screens.winners(game.names(), game.totals)}{@roll_call(now)}\n")
}

fn Town.look(edit self, name: Name, now: MonotonicTime) {
  @tell(name, @situation(name, now))
  if @game is none { @show_key(name) }
}

// main.stet claims that nothing else reads a key out.
fn Town.show_key(edit self, owner: Name) {
  // It reads only this person's key, and nobody else is told anything.
  claim before Keyring.reminder(_, whose) { whose == owner }
  claim @players.size == (old @players).size
  claim every at, was in old @players { was.name == owner or @players[at] == was }

  @tell(owner, @keys.reminder(owner))
}

// The state of the town or its game, as this player may see it.
fn Town.situation(self, name: Name, now: MonotonicTime) -> Text {
  game = @game else return "{@roll_call(now)}\n"
  view = game.view(name) else {
    standings = screens.standings(game.names(), game.totals)
    return "{standings}The next forecast comes in {@time_left(now)}.\n"
  }

  "\n=== Storm {game.storm} of {storms_per_game} ===\n{screens.briefing(view, game.names())}"
    + "The storm breaks in {@time_left(now)}, or when everyone has given an order.\n"
}

fn Town.time_left(self, now: MonotonicTime) -> Text {
  due = @deadline else panic("a game has a deadline")

  // The deadline may have passed since the last `keep_time`.
  in_seconds(max(due - now, 0s))
}

// How much remains of the pause after the last storm, if any does.
fn Town.pause_left(self, now: MonotonicTime) -> Duration? {
  ends = (try @last_break) + pause
  if now < ends { ends - now } else { none }
}

// This rounds up.
fn in_seconds(time: Duration) -> Text {
  time.micros().ceil_div(1_000_000).with_noun("second", "seconds")
}

fn Town.roll_call(self, now: MonotonicTime) -> Text {
  present = "In town: {@roll.map(keeper => keeper.name()).join(", ")}."
  missing = min_districts - @roll.size
  if @game is not none { return present }
  if missing > 0 {
    "{present} A game needs {missing} more. Wait, or type `add bot`."
  } else if @pause_left(now) is some(left) {
    "{present} In {in_seconds(left)}, type `start` to play."
  } else {
    "{present} Type `start` to play."
  }
}

fn Town.names(self) -> List<Text> { @players.map(player => "{player.name}") }

fn Town.running_game(self) -> edit Game { @game else panic("a game is under way") }

pub fn Town.has_output(self, name: Name) -> Bool { not @player(name).outbox.text.is_empty() }

pub fn Town.take_outbox(edit self, name: Name) -> Outbox {
  replace(edit @player(name).outbox, Outbox {})
}

pub fn Town.tell(edit self, name: Name, text: Str) {
  claim @players.size == (old @players).size and @names() == (old self).names()
  claim every at, was in old @players {
    if was.name == name { is_told(was, text, @players[at]) } else { @players[at] == was }
  }

  @player(name).outbox.add(text)
}

fn Town.tell_everyone(edit self, text: Str) {
  claim @players.size == (old @players).size and @names() == (old self).names()
  claim every at, was in old @players { is_told(was, text, @players[at]) }

  for edit player in @players { player.outbox.add(text) }
}

fn Town.player(self, name: Name) -> edit Player {
  @players.first_where(player => player.name == name) else panic("a player stays until they leave")
}
