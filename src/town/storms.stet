// The course of a game: its start, each storm's forecast, orders and breaking, and its end.
part of town

fn Town.start(edit self, name: Name, now: MonotonicTime) {
  claim if (old self).is_ready_to_start(now) { @coming_storm() == 1 }
  claim @tells_only_briefings(old self, "{name} has started the game.\n", now)

  if @game is not none { return @tell(name, "The game has already started.\n") }
  if @roll.size < min_districts or @pause_left(now) is not none {
    return @tell(name, "{@roll_call(now)}\n")
  }

  @tell_everyone("{name} has started the game.\n")
  @game = Game(@roll)

  // The first forecast is due now. It replaces this deadline, but the town's claims have to hold at
  // the call, and one says that a game always has a deadline.
  @deadline = now
  @forecast_storm(now)
}

fn Town.forecast_storm(edit self, now: MonotonicTime) {
  // Each player is sent their own briefing, and nothing else.
  claim @people.size == (old @people).size
  claim every at, was in old @people { is_told(was, @situation(was.name, now), @people[at]) }

  @running_game().forecast_storm()
  @deadline = now + @time_to_order
  briefings = @people.map(person => @situation(person.name, now))
  for at, edit person in @people { person.outbox.add(briefings[at]) }
}

// The others hear only that a player has given an order, and not if they change it.
fn Town.give_order(edit self, name: Name, verb: Str, target: Str, now: MonotonicTime) {
  claim @ousts_nobody(old self)
  claim @has_waited_for_others(old self, name)
  claim if (old self).waits_only_for_people() { @waits_only_for_people() }
  claim @carries_on_game(old self)
  claim @keeps_pause(old self, now)

  edit game = @game else return @tell(name, "The game hasn't started. {@roll_call(now)}\n")
  is_first = not game.has_ordered(name)
  wording = game.give_order(name, verb, target) catch refusal {
    return @tell(name, "{refusal.advice}\n")
  }

  @tell(name, "Your secret order: {wording}.\n")
  if is_first and not @yet_to_order().is_empty() {
    @tell_everyone("{name} has given an order. Waiting for {@yet_to_order().join(", ")}.\n")
  }

  @break_storm_if_all_ordered(now)
}

fn Town.yet_to_order(self) -> List<Text> { @running_game().yet_to_order(@names()) }

fn Town.break_storm_if_all_ordered(edit self, now: MonotonicTime) {
  claim @people.size == (old @people).size
  claim every at, was in old @people { @people[at].name == was.name }
  claim if old @game is some(was) and @game is some(game) { game.keepers == was.keepers }
  claim (@coming_storm() is not none) == (old self).awaits_someone()
  claim if (old self).coming_storm() is not none and (old self).yet_to_order().is_empty() {
    @coming_storm() is none
  } else {
    identical(self, old self)
  }

  claim @carries_on_game(old self)
  claim @keeps_pause(old self, now)

  if @game?.is_planning() == true and @yet_to_order().is_empty() { @break_storm(now) }
}

fn Town.break_storm(edit self, now: MonotonicTime) {
  // This reveals the secrets, so nobody can bring it on while another still has time to order.
  proved require (@deadline is some(due) and now >= due)
    or (@game is some(planned) and every person in @people { planned.has_ordered(person.name) })
  claim @carries_on_game(old self)
  claim @last_break == now

  report = @running_game().break_storm()
  @last_break = now
  @deadline = now + pause
  game = @running_game()
  for edit person in @people {
    person.outbox.add("\n=== Storm {game.storm} breaks ===\n")
    person.outbox.add(screens.aftermath(report, game.seat(person.name), game.labels(), game.totals))
  }

  if game.is_over() { return @end_game(now) }
  @tell_everyone("The next forecast comes in {@time_left(now)}.\n")
}

fn Town.end_game(edit self, now: MonotonicTime) {
  game = @game.take() else panic("only a game can end")
  @deadline = none
  @tell_everyone("\n=== The sky clears ===\n{screens.standings(game.labels(), game.totals)}")
  @tell_everyone("{screens.winners(game.labels(), game.totals)}{@roll_call(now)}\n")
}
