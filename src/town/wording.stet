// How a town describes itself: what `look` shows, the roll call and the countdowns.
part of town

fn Town.look(edit self, name: Name, now: MonotonicTime) {
  @tell(name, @situation(name, now))
  if @game is none { @show_key(name) }
}

// The state of the town or its game, as this player may see it.
fn Town.situation(self, name: Name, now: MonotonicTime) -> Text {
  game = @game else return "{@roll_call(now)}\n"
  view = game.view(name) else {
    standings = screens.standings(game.labels(), game.totals)
    return "{standings}The next forecast comes in {@time_left(now)}.\n"
  }

  "\n=== Storm {game.storm} of {storms_per_game} ===\n{screens.briefing(view, game.labels())}"
    + "The storm breaks in {@time_left(now)}, or when everyone has given an order.\n"
}

fn Town.roll_call(self, now: MonotonicTime) -> Text {
  present = "In town: {@roll.map(keeper => keeper.label()).join(", ")}."
  missing = min_districts - @roll.size
  if @game is not none { return present }
  if missing > 0 {
    "{present} A game needs {missing} more. Wait, or type `add bot`."
  } else if @pause_left(now) is some(left) {
    "{present} In {in_seconds(left)}, type `start` to play."
  } else {
    "{present} Type `start` to play."
  }
}

fn Town.time_left(self, now: MonotonicTime) -> Text {
  due = @deadline else panic("a game has a deadline")

  // The deadline may have passed since the last `keep_time`.
  in_seconds(max(due - now, 0s))
}

// This rounds up.
fn in_seconds(time: Duration) -> Text {
  time.micros().ceil_div(1_000_000).with_noun("second", "seconds")
}
