// Who is in a town: people joining and leaving.
part of town

// Everyone hears of each arrival and departure, so those need a limit too. This one lets a full
// town gather, and then all reconnect at once.
const arrival_limit = BucketLimit { n: 1, per: 2s, burst: 2 * max_districts }

pub table Refusal | advice: Str {
  name_taken      | "That name is taken."
  town_full       | "That town is full. Try another: join NAME TOWN"
  game_under_way  | "That town is in the middle of a game. Try another: join NAME TOWN"
  key_needed      | "To come back, give your key: join NAME TOWN KEY"
  still_connected | "Your old connection is still open. Try again soon."
  too_busy        | "Too many have just come and gone. Try again, or another town: join NAME TOWN"
}

pub fn Town.join(edit self, name: Name, key: Text?, now: MonotonicTime) fails Refusal {
  // Nobody gets into a game without the key that goes with their name.
  claim if succeeds and old @game is not none { (old @keys).is_key_of(name, key) }

  // Nobody is told that a town is full if it has a bot, or a game in which one may be standing in.
  claim if fails :town_full {
    @game is none and @roll.size == 5 and every keeper in @roll { keeper is not :bot(_, _) }
  }

  // A refusal displaces no bot.
  claim if fails {
    @roll == old @roll and @people == old @people and @game == old @game
  }

  // Whoever joins, those who are here keep their keys, and no deadline moves.
  claim every person in old @people { @keys.has_same_key(old @keys, person.name) }
  claim @deadline == old @deadline

  // A refusal over a key, or over an old connection, doesn't even use an arrival.
  claim if fails :key_needed or fails :still_connected { identical(self, old self) }

  // Nobody gets in under the name of someone who's still connected.
  claim if succeeds {
    every person in old @people { person.name != name }
  }

  // Someone who gets into a game takes over from their own stand-in, and displaces nobody.
  claim if succeeds and old @game is some(was) {
    @game is some(game) and game.hands_back(was, name) and @roll == old @roll + [:person(name)]
  }

  // Only they are shown their briefing.
  claim if succeeds and old @game is not none { @tells_of_return(old self, name, now) }

  // Only a lack of arrivals keeps out someone who has left, has a stand-in and gives their key.
  claim if old @game is some(was) and was.keepers.has(:stand_in(name)) {
    succeeds
      or fails :too_busy
      or not (old @keys).is_key_of(name, key)
      or any person in old @people { person.name == name }
  }

  if @game is not none { return @come_back(name, key, now) }
  if @is_full() and @newest_bot() is none { fail Refusal.town_full }
  if @is_connected(name) { fail Refusal.name_taken }
  if @arrivals.try_take(arrival_limit, now) is not :allowed { fail Refusal.too_busy }
  if @is_full() { @dismiss_newest_bot(now) }
  @keys.issue(name, present: @names())
  @admit(name, now)
  @announce_arrival(name, now)
  @show_key(name)
}

fn Town.admit(edit self, name: Name, now: MonotonicTime) {
  proved require not @is_connected(name) and @places_held() < 5

  talk = @spare_talk.pop() else Bucket.full(talk_limit, now)
  @people.push(Person { name, talk })
  @roll.push(:person(name))
}

fn Town.is_full(self) -> Bool { @roll.size >= max_districts }

fn Town.announce_arrival(edit self, label: Str, now: MonotonicTime) {
  @tell_everyone("{label} has joined. {@roll_call(now)}\n")
}

pub fn Town.leave(edit self, name: Name, now: MonotonicTime) {
  // It lets nobody in, and moves no deadline unless it breaks a storm.
  claim @people.all(person => (old self).is_connected(person.name))
  claim @coming_storm() != (old self).coming_storm() or @deadline == old @deadline

  claim @has_waited_for_others(old self, name)
  claim @keeps_pause(old self, now)
  claim (@coming_storm() is not none) == (old self).awaits_other_than(name)
  claim if @coming_storm() is not none {
    @game is some(game) and old @game is some(was) and game.hands_over(was, name)
  }

  var news = "{name} has left"
  if @game is some(game) {
    news.add(", and a bot takes over {district_name(game.seat(name))}")
  }

  @give_up_place(name)
  @tell_everyone("{news}. {@roll_call(now)}\n")
  @break_storm_if_all_ordered(now)
}

fn Town.give_up_place(edit self, name: Name) {
  claim @ousts_nobody(old self) and @carries_on_game(old self)
  claim @awaits_someone() == (old self).awaits_other_than(name)
  claim @people == (old @people).filter(person => person.name != name)
  claim @roll == (old @roll).filter(keeper => not keeper.is_person(name))
  claim (old @people).find_where(person => person.name == name) is some(at)
    and @spare_talk == old @spare_talk + [(old @people)[at].talk]
  claim if old @game is some(was) {
    @game is some(game) and game.hands_over(was, name)
  } else {
    @game is none
  }

  @spare_talk.push(@person(name).talk)
  @people.retain(person => person.name != name)
  @roll.retain(keeper => not keeper.is_person(name))
  if edit @game is some(game) { game.hand_to_stand_in(name) }
}
