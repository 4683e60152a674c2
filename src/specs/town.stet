// The terms that a town's claims are written in. None of this is built into the program.
part of town

// The number of the storm that has been forecast and hasn't broken yet.
spec fn Town.coming_storm(self) -> Int? {
  if @game is some(game) and game.is_planning() { game.storm } else { none }
}

// A storm is coming, and some other person who is still connected has yet to give an order.
spec fn Town.awaits_other_than(self, name: Name?) -> Bool {
  @game is some(game)
    and game.is_planning()
    and any person in @people { name != person.name and not game.has_order_from(person.name) }
}

spec fn Town.awaits_someone(self) -> Bool { @awaits_other_than(none) }

spec fn Town.waits_only_for_people(self) -> Bool {
  if @coming_storm() is not none and @people.size > 0 { @awaits_someone() }
}

// If a storm has broken since `before`, it was waiting for nobody but the one who has just acted.
spec fn Town.has_waited_for_others(self, before: Town, actor: Name) -> Bool {
  if @coming_storm() is none { not before.awaits_other_than(actor) }
}

spec fn Town.has_paused_by(self, time: MonotonicTime) -> Bool {
  if @last_break is some(broke) { time >= broke + 10s }
}

spec fn Town.is_ready_to_start(self, now: MonotonicTime) -> Bool {
  @game is none and @roll.size >= 3 and @has_paused_by(now)
}

// If a storm has broken since `before`, that's remembered. If one has been forecast, it's at least
// 10 seconds since the last one broke.
spec fn Town.keeps_pause(self, before: Town, now: MonotonicTime) -> Bool {
  if before.coming_storm() is not none and @coming_storm() is none {
    @last_break == now
  } else {
    @last_break == before.last_break
      and (@coming_storm() == before.coming_storm() or before.has_paused_by(now))
  }
}

// If a storm has been forecast since `before`, its players have just the time to order.
spec fn Town.allows_time_to_order(self, before: Town, now: MonotonicTime) -> Bool {
  if before.coming_storm() is none and @coming_storm() is not none {
    @deadline == now + before.time_to_order
  }
}

// A stand-in holds its person's place, though neither is on the roll.
spec fn Town.places_held(self) -> Int {
  @roll.size + if @game is some(game) { game.stand_ins() } else { 0 }
}

spec fn Town.carries_on_game(self, before: Town) -> Bool {
  if before.game is some(was) {
    if @game is some(game) {
      game.keeps_districts(was)
        and (game.totals == was.totals or (was.is_planning() and not game.is_planning()))
    } else {
      before.coming_storm() == 5
    }
  }
}

spec fn Town.ousts_nobody(self, before: Town) -> Bool {
  if before.game is some(was) and @game is some(game) {
    game.keepers == was.keepers or every seat, keeper in was.keepers {
      game.keepers.get(seat) == keeper
        or keeper is :stand_in(_)
        or (keeper is :person(name) and every person in @people { person.name != name })
    }
  }
}

spec fn Town.keeps_stand_ins(self, before: Town) -> Bool {
  if before.game is some(was) and @game is some(game) {
    game.keepers == was.keepers or every seat, keeper in was.keepers {
      keeper is not :stand_in(_) or game.keepers.get(seat) == keeper
    }
  }
}

// The text has been added to the player's outbox, if there was room, and that's all.
spec fn is_told(before: Person, text: Str, after: Person) -> Bool {
  after.name == before.name
    and after.talk == before.talk
    and after.outbox.mail() == before.outbox.mail().plus(text)
}

// If a storm has been forecast since `before`, each player has been told the news and their own
// briefing, and nothing else, unless they have fallen too far behind.
spec fn Town.tells_only_briefings(self, before: Town, news: Str, now: MonotonicTime) -> Bool {
  if before.coming_storm() is none and @coming_storm() is not none {
    @people.size == before.people.size and every at, was in before.people {
      outbox = @people[at].outbox
      @people[at].name == was.name
        and (outbox.is_last or outbox.text == was.outbox.text + news + @situation(was.name, now))
    }
  }
}

// Everyone has been told who is back, and that person has also been told what `look` would show,
// unless they have fallen too far behind. They take over a leaver's allowance for talk.
spec fn Town.tells_of_return(self, before: Town, name: Name, now: MonotonicTime) -> Bool {
  news = @news_of_return(name, now)
  @people.size == before.people.size + 1
    and (every at, was in before.people { is_told(was, news, @people[at]) })
    and @people[before.people.size].name == name
    and @people[before.people.size].talk
      == (before.spare_talk.last() else Bucket.full(talk_limit, now))
    and @people[before.people.size].outbox.mail()
      == no_mail().plus(news).plus(@situation(name, now))
}

// All that the other players have been told since `before` is plainly the speaker's, unless it's
// that they have fallen too far behind.
spec fn Town.tells_others_only_speech(self, before: Town, speaker: Name) -> Bool {
  @people.size == before.people.size and every at, was in before.people {
    (earlier, text) = (was.outbox.text, @people[at].outbox.text)
    was.name == speaker
      or @people[at].outbox.mail() == was.outbox.mail().cut_off()
      or (text.starts_with(earlier) and is_speech(text.bytes[earlier.size..], speaker))
  }
}
