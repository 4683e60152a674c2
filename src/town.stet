// A town is a group of players who play together, and what each of them has yet to be told. Its
// methods are given the time, so that claims can speak of it. This file has its state and the rules
// that hold across its methods, and each job has a part in town/.
part town/roll, town/added_bots, town/coming_back
part town/storms, town/clock, town/talk, town/news, town/wording
part specs/town, secrets/town

import rate_limit { Bucket, BucketLimit }
import ./bots { Skill }
import ./command { Action, Name }
import ./drains { district_name, max_districts, min_districts }
import ./game { Game, returns_look_alike, stand_ins_look_alike, storms_per_game }
import ./keepers { Keeper }
import ./keyring { Keyring }
import ./outbox { Outbox, no_mail }
import ./screens
import ./speech { is_speech }

// A player who is connected, and so not a bot. `talk` is their allowance for it.
type Person { name: Name, talk: Bucket, outbox: Outbox = Outbox {} }

pub type Town {
  time_to_order: Duration,
  arrivals: Bucket,
  keys: Keyring,
  spare_talk: List<Bucket> = [],  // The allowances of those who left, which newcomers take over.
  people: List<Person> = [],  // Those who are still connected.
  roll: List<Keeper> = [],  // Those people and the bots that were added, in the order they came.
  game: Game? = none,
  deadline: MonotonicTime? = none,    // When the game next moves on by itself.
  last_break: MonotonicTime? = none,  // When a storm last broke, in this game or an earlier one.
}
  // No two people have the same name.
  claim every i in 0..@people.size {
    every j in 0..i { @people[i].name != @people[j].name }
  }

  // Bots count toward the five.
  claim @roll.size <= 5

  // Each person is on the roll. No stand-in is, but it has room for their people to come back.
  claim every person in @people { @roll.has(:person(person.name)) }
  claim @roll.count(keeper => keeper is :stand_in(_)) == 0
  claim @places_held() <= 5

  // A game never waits without a deadline.
  claim @game is none or @deadline is not none

  // Between a game's storms, that deadline leaves 10 seconds after the last one.
  claim if @game is not none and @coming_storm() is none {
    @deadline is some(due) and @has_paused_by(due)
  }

  // No other method forecasts or breaks a storm, and these three each claim `keeps_pause`.
  claim every pub method except [act, leave, keep_time] {
    @coming_storm() == (old self).coming_storm() and @last_break == old @last_break
  }

  claim every pub method { @time_to_order == old @time_to_order }

  // Keys change only when someone joins between games.
  claim every pub method except [join] { identical(@keys, old @keys) }
  claim every pub method { old @game is none or identical(@keys, old @keys) }

  // Once a storm is forecast, nothing but its breaking can replace it or move its deadline.
  claim every pub method {
    if (old self).coming_storm() is not none and @coming_storm() is not none {
      @coming_storm() == (old self).coming_storm() and @deadline == old @deadline
    }
  }

  // A storm only ever waits for a person who is still connected. A new town has no storm.
  claim every pub method {
    if (old self).waits_only_for_people() { @waits_only_for_people() }
  }

  // A game goes on until its fifth storm, and only a storm's breaking changes its scores.
  claim every pub method { @carries_on_game(old self) }

  // Nobody can take a district from a person who is still connected, or from a bot that was added.
  claim every pub method { @ousts_nobody(old self) }

  // Only `join`, which asks for a key, lets anyone in or takes a district from a stand-in.
  claim every pub method except [join] { @keeps_stand_ins(old self) }
  claim every pub method except [join, leave] { @names() == (old self).names() }

pub fn Town.new(name: Name, time_to_order: Duration, now: MonotonicTime) -> Town {
  claim result.last_break is none and result.game is none

  Town { time_to_order, arrivals: Bucket.full(arrival_limit, now), keys: Keyring(name) }
}

pub fn Town.act(edit self, name: Name, action: Action, now: MonotonicTime) {
  claim @allows_time_to_order(old self, now)
  claim @tells_only_briefings(old self, "{name} has started the game.\n", now)
  claim @has_waited_for_others(old self, name)
  claim @keeps_pause(old self, now)
  claim if action is :start and (old self).is_ready_to_start(now) { @coming_storm() == 1 }
  claim if action is :say(_) { @tells_others_only_speech(old self, name) }

  match action {
    :start => @start(name, now)
    :order(verb, target) => @give_order(name, verb, target, now)
    :say(message) => @say(name, message, now)
    :look => @look(name, now)
    :add_bot(skill) => @add_bot(name, skill, now)
    :remove_bot => @remove_bot(name, now)
  }
}

pub fn Town.is_empty(self) -> Bool { @people.is_empty() }

fn Town.is_connected(self, name: Name) -> Bool { @people.any(person => person.name == name) }

fn Town.names(self) -> List<Text> { @people.map(person => "{person.name}") }

fn Town.person(self, name: Name) -> edit Person {
  @people.first_where(person => person.name == name) else panic("a person stays until they leave")
}

fn Town.running_game(self) -> edit Game { @game else panic("a game is under way") }
