// Plays generated games in a town and in a plain model, and compares what each player is told.
import /src/drains { Seat, TownSize }
import /src/orders

type Pick = Int where 0 <= it < 7

type Step =
  | give(Seat, Pick)
  | all_give(Pick)
  | leave(Seat)
  | join(Seat)
  | chatter(Seat)
  | wait(Pause)

table Pause  | seconds: Int {
  tick       | 1
  short      | 9
  middling   | 40
  nearly_all | 89
}

// A game as README.md and NOTES.md describe it. `given` has the orders that people typed.
data Model {
  keys: List<Text>,
  is_here: List<Bool>,
  given: List<Text?>,
  storm: Int = 1,
  has_broken: Bool = false,
  seconds_left: Int = 90,
}

// What a player should hear about next.
type Turn = nothing | report | forecast

// A bot orders for any district that's left to it with no order.
fn Model.has_bots_order(self, seat: Int) -> Bool { @given[seat] is none and not @is_here[seat] }

fn Model.move_on(edit self) -> Turn {
  is_waiting = any seat in 0..@given.size { @given[seat] is none and not @has_bots_order(seat) }
  if not @has_broken and (@seconds_left <= 0 or not is_waiting) {
    self = Model { ..self, has_broken: true, seconds_left: 10 }
    return :report
  }

  if @seconds_left > 0 { return :nothing }
  self = Model {
    keys: @keys,
    is_here: @is_here,
    given: List.filled(@given.size, none),
    storm: @storm + 1,
  }

  :forecast
}

fn Model.label(self, seat: Seat) -> Text {
  "{names[seat]}" + if @is_here[seat] { "" } else { "*" }
}

fn give(edit town: Town, edit model: Model, seat: Seat, pick: Pick, now: MonotonicTime) {
  if model.is_here.get(seat) != true { return }
  wording = orders.all[pick].wording(seat, model.given.size)
  if not model.has_broken { model.given[seat] = wording }
  town.act(names[seat], as_typed(wording), now)
}

fn leave(edit town: Town, edit model: Model, seat: Seat, now: MonotonicTime) {
  if model.is_here.get(seat) != true { return }
  town.leave(names[seat], now)
  model.is_here[seat] = false
}

fn expect_unchanged(town: Town, before: Town, now: MonotonicTime) {
  expect town.game == before.game and town.roll == before.roll and town.names() == before.names()
  expect town.people.all(person => person.outbox.text.is_empty())
  expect town.arrivals.remaining(arrival_limit, now)
    == before.arrivals.remaining(arrival_limit, now)
}

// Everything that's nearly this key, and the others' keys.
fn wrong_keys(key: Str, keys: [Text]) -> List<Text> {
  slips = List.filled_by(key.size, at => {
    "{key[..at]}{if key[at] == '0' { "1" } else { "0" }}{key[at + 1..]}"
  })

  slips + ["", key[1..], key[..7], "0{key}", "{key}0"] + keys.filter(other => other != key)
}

// The name may be a leaver's, a connected player's or a stranger's. It's tried with no key and
// with wrong ones, and then with the one that it was given.
fn join(edit town: Town, edit model: Model, seat: Seat, now: MonotonicTime) {
  before = copy town
  key = model.keys.get(seat) else model.keys[0]
  has_stand_in = model.is_here.get(seat) == false
  for wrong in [none] + wrong_keys(key, model.keys).map(word => some(word)) {
    expect try_to_join(edit town, names[seat], wrong, now)
      == if has_stand_in { Refusal.key_needed } else { :game_under_way }
  }

  expect_unchanged(town, before, now)
  if not has_stand_in {
    expect try_to_join(edit town, names[seat], key, now)
      == if seat < model.keys.size { Refusal.still_connected } else { :game_under_way }
    expect_unchanged(town, before, now)
  } else if town.arrivals.remaining(arrival_limit, now) == 0 {
    expect town.join(names[seat], key, now) fails :too_busy
    expect_unchanged(town, before, now)
  } else {
    town.join(names[seat], key, now)
    expect town.running_game().totals == before.running_game().totals
    expect town.roll == before.roll + [Keeper.person(names[seat])]
    expect town.deadline == before.deadline
    model.is_here[seat] = true

    // Everyone is told, and the player also gets what `look` shows.
    back = "{names[seat]} is back. In town: {town.names().join(", ")}.\n"
    news = read_news(edit town)
    town.act(names[seat], :look, now)
    expect news == read_news(edit town).map(seen => back + seen)
  }
}

// Reads the player's news, and then has them look.
fn check_player(edit town: Town, model: Model, turn: Turn, seat: Seat, now: MonotonicTime) {
  news = town.take_outbox(names[seat]).text
  is_over = model.has_broken and model.storm == 5
  expect news.count("=== Storm {model.storm} breaks") == if turn == :report { 1 } else { 0 }
  expect news.count("=== Storm {model.storm} of 5") == if turn == :forecast { 1 } else { 0 }
  expect news.contains("The game goes to") == is_over
  expect news.contains("{district_name(seat).upper_ascii()} HILL") == (turn != :nothing)
  if turn == :report {
    for other, given in model.given {
      row = news.lines().first_where(line => line.starts_with(district_name(other))) else ""
      expect row.words().get(1) == model.label(other)
      expect if model.has_bots_order(other) {
        orders.all.any(order => row.contains(order.wording(other, model.given.size)))
      } else {
        row.contains(given else "(none)")
      }
    }
  }

  town.act(names[seat], :look, now)
  seen = town.take_outbox(names[seat]).text
  expect if is_over {
    seen.starts_with("In town")
  } else {
    seen.contains(" in {model.seconds_left} s")
  }

  expect seen.contains("units on {district_name(seat)} Hill") == not model.has_broken
  if not is_over {
    neighbor = (seat + 1) % model.given.size
    shown = model.label(neighbor)
    expect seen.contains(if model.has_broken { " {shown} " } else { "({shown})" })
  }

  marked = seen.lines().first_where(line => line.starts_with("> ")).map(line => line[2..17].trim())
  expect marked == if model.has_broken { none } else { model.given[seat] }
}

test "a game agrees with a plain model, whoever orders, leaves, comes back or waits" (
  size: TownSize,
  steps: List<Step>,
) {
  var now = Clock.monotonic()
  var town = started(size, now)
  keys = names[..size].map(name => town.key_of(name))
  var model = Model { keys, is_here: List.filled(size, true), given: List.filled(size, none) }
  for seat in 0..size { check_player(edit town, model, :forecast, seat, now) }

  // Generated steps alone would seldom use up the arrivals. The waits see each game through.
  churn = List.filled(each(0, 7), [Step.leave(1), :join(1)]).flat_map(pair => pair)
  for step in churn + steps + List.filled(15, Step.wait(:nearly_all)) {
    match step {
      :give(seat, pick) => give(edit town, edit model, seat, pick, now)
      :all_give(pick) => for seat in 0..size {
        if model.given[seat] is none { give(edit town, edit model, seat, pick, now) }
      }
      :leave(seat) => leave(edit town, edit model, seat, now)
      :join(seat) => join(edit town, edit model, seat, now)
      :chatter(seat) => if model.is_here.get(seat) == true {
        for action in [Action.start, :say("hold on"), :order("clear", "nowhere")] {
          town.act(names[seat], action, now)
        }
      }
      :wait(length) => {
        now += 1s * length.seconds
        model.seconds_left -= length.seconds
        town.keep_time(now)
      }
    }

    turn = model.move_on()
    for seat, is_here in model.is_here {
      if is_here { check_player(edit town, model, turn, seat, now) }
    }

    if town.is_empty() or (model.has_broken and model.storm == 5) { return }
  }

  panic("the game never ended")
}
