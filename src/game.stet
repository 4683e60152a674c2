// One game: a run of storms among the same players, and the scores so far.
import ./bots
import ./drains { Seat, max_districts, min_districts }
import ./keepers { Keeper }
import ./orders { Order }
import ./plans { Plans, Report, View }
import ./scores { Score }
import ./weather

pub const storms_per_game = 5

// `players` has one for each district. `storm` counts from 1. There are no `plans` between a
// storm's breaking and the next one's forecast.
pub type Game {
  pub readonly players: List<Keeper>,
  pub readonly totals: List<Score>,
  pub readonly storm: Int = 0,
  plans: Plans? = none,
}
  claim min_districts <= @players.size <= max_districts and @totals.size == @players.size

  // Nobody changes district, and nothing but a storm changes the scores.
  claim every method { @keeps_districts(old self) }
  claim every method except [hand_to_stand_in, hand_back] { @players == old @players }
  claim every method except [break_storm] { @totals == old @totals }

  // No storm is ever waiting for a bot's order.
  claim if @plans is some(plans) {
    every seat, player in @players { player is :person(_) or plans.has_order_from(seat) }
  }

  // A person's district never has a bot's order.
  claim if @plans is some(plans) {
    every seat, player in @players { player is not :person(_) or not plans.has_bots_order(seat) }
  }

// Each district has the player that it had, or has passed between a person and their own stand-in.
pub spec fn Game.keeps_districts(self, before: Game) -> Bool {
  @players.size == before.players.size and every seat, was in before.players {
    @players[seat] == was
      or (was is :person(name) and @players[seat] == :stand_in(name))
      or (was is :stand_in(name) and @players[seat] == :person(name))
  }
}

pub spec fn Game.stand_ins(self) -> Int { @players.count(player => player is :stand_in(_)) }

pub table Refusal | advice: Str {
  between_storms  | "Too late: that storm has broken. Wait for the next forecast."
  no_such_order   | "That isn't one of your orders. Type `look` to see them."
}

pub fn Game.new(take players: List<Keeper>) -> Game {
  require min_districts <= players.size <= max_districts
  claim every total in result.totals { total.points == 0 and total.flooded == 0 }

  Game { totals: List.filled(players.size, Score {}), players }
}

pub fn Game.seat(self, player: Str) -> Seat {
  @players.find_where(it => it.is_person(player)) else panic("each person has a district")
}

pub fn Game.names(self) -> List<Text> { @players.map(player => player.name()) }

pub fn Game.is_planning(self) -> Bool { @plans is not none }

pub fn Game.is_over(self) -> Bool { @storm == storms_per_game and not @is_planning() }

pub fn Game.forecast_storm(edit self) {
  require not @is_planning() and not @is_over()

  // No bot gives an order for a person.
  claim every player: Text { not @has_order_from(player) }

  var plans = Plans(weather.deal(@players.size))
  for seat in 0..@players.size {
    // So far, just the bots before this seat have given orders.
    invariant every at, player in @players {
      plans.has_order_from(at) == (at < seat and player is not :person(_))
    }

    consult_bot(@players, seat, edit plans)
  }

  @storm += 1
  @plans = plans
}

// A bot takes this person's district until the game ends or they come back.
pub fn Game.hand_to_stand_in(edit self, player: Str) {
  claim @hands_over(old self, player)
  claim @stand_ins() == (old self).stand_ins() + 1
  claim every other: Text {
    other == player or @has_order_from(other) == (old self).has_order_from(other)
  }

  seat = @seat(player)
  @players[seat] = :stand_in(player)
  if edit @plans is some(plans) { consult_bot(@players, seat, edit plans) }
}

// The player's district has gone to their stand-in, with an order for any coming storm. If the
// player had given one, it stands.
pub spec fn Game.hands_over(self, before: Game, player: Str) -> Bool {
  before.players.find_where(it => it.is_person(player)) is some(seat)
    and @storm == before.storm
    and @totals == before.totals
    and @players.size == before.players.size
    and @players[seat] == :stand_in(player)
    and (every other, was in before.players { other == seat or @players[other] == was })
    and if before.plans is some(planned) {
      @plans is some(plans) and plans.fills_in(planned, seat)
    } else {
      @plans is none
    }
}

pub fn Game.has_stand_in_for(self, player: Str) -> Bool {
  @players.any(it => it.stands_in_for(player))
}

// This person takes their district back from their stand-in, which takes back any order of its own.
pub fn Game.hand_back(edit self, player: Str) {
  claim @hands_back(old self, player)
  claim @stand_ins() == (old self).stand_ins() - 1

  seat = @players.find_where(it => it.stands_in_for(player)) else panic("they have a stand-in")
  @players[seat] = :person(player)
  if edit @plans is some(plans) { plans.withdraw_bots_order(seat) }
}

// The player has the district that their stand-in had, without any order that the stand-in gave.
// No score, other order or other district has changed.
pub spec fn Game.hands_back(self, before: Game, player: Str) -> Bool {
  before.players.find_where(it => it.stands_in_for(player)) is some(seat)
    and @storm == before.storm
    and @totals == before.totals
    and @players.size == before.players.size
    and @players[seat] == :person(player)
    and (every other, was in before.players { other == seat or @players[other] == was })
    and if before.plans is some(planned) {
      @plans is some(plans) and plans.withdraws(planned, seat)
    } else {
      @plans is none
    }
}

// A person who drops and is back before the storm breaks finds the game just as they left it, with
// the same forecast, and their own order or none. Nothing calls this.
pub fn dropping_costs_nothing(edit game: Game, player: Str) -> Bool {
  require not game.has_stand_in_for(player)
  claim result

  before = copy game
  game.hand_to_stand_in(player)
  game.hand_back(player)
  game == before
}

// If a bot has this district, and the coming storm has no order from it yet, the bot gives one.
fn consult_bot(players: [Keeper], seat: Seat, edit plans: Plans) {
  claim if players[seat] is :person(_) {
    plans == old plans
  } else {
    plans.fills_in(old plans, seat)
  }

  // The bot is shown only its own district's view, and its order is what it chooses from that.
  claim before bots.choose(_, view) { view == (old plans).view(seat) }
  claim plans == old plans or (last bots.choose returned order and plans.view(seat).order == order)

  skill = players[seat].skill() else return
  if plans.has_ordered(seat) { return }
  plans.give(seat, bots.choose(skill, plans.view(seat)), is_from_bot: true)
}

pub fn Game.view(self, player: Str) -> View? { @plans?.view(@seat(player)) }

pub fn Game.has_ordered(self, player: Str) -> Bool { @plans?.has_ordered(@seat(player)) == true }

pub fn Game.yet_to_order(self, players: [Text]) -> List<Text> {
  claim result == players.filter(player => not @has_order_from(player))

  players.filter(player => not @has_ordered(player))
}

pub spec fn Game.has_order_from(self, player: Str) -> Bool {
  @plans is some(plans)
    and @players.find_where(it => it.is_person(player)) is some(seat)
    and plans.has_order_from(seat)
}

// Both are waiting for a storm, and they differ at most in other players' secrets.
pub spec fn Game.looks_alike(self, other: Game, viewer: Str) -> Bool {
  @players == other.players
    and @totals == other.totals
    and @storm == other.storm
    and @plans is some(plans)
    and other.plans is some(other_plans)
    and plans.look_alike(other_plans, @players, viewer)
}

// Whichever orders the stand-ins give, the viewer can't tell the games apart.
pub proof fn stand_ins_look_alike(
  before: (Game, Game),
  after: (Game, Game),
  viewer: Str,
  leaver: Str,
) {
  require before.0.looks_alike(before.1, viewer)
  require after.0.hands_over(before.0, leaver) and after.1.hands_over(before.1, leaver)

  claim after.0.looks_alike(after.1, viewer)
}

// Nor can they once someone has come back, even if that's the viewer.
pub proof fn returns_look_alike(
  before: (Game, Game),
  after: (Game, Game),
  viewer: Str,
  player: Str,
) {
  require before.0.looks_alike(before.1, viewer)
  require after.0.hands_back(before.0, player) and after.1.hands_back(before.1, player)

  claim after.0.looks_alike(after.1, viewer)
}

// Whether these words name one of this player's orders.
pub spec fn Game.is_order(self, player: Str, verb: Str, target: Str) -> Bool {
  @players.find_where(it => it.is_person(player)) is some(seat)
    and orders.find(verb, target, seat, @players.size) is not none
}

// Returns the order's full wording.
pub fn Game.give_order(edit self, player: Str, verb: Str, target: Str) -> Text fails Refusal {
  seat = @seat(player)
  edit plans = @plans else fail Refusal.between_storms
  order = orders.find(verb, target, seat, @players.size) else fail Refusal.no_such_order
  plans.give(seat, order)
  order.wording(seat, @players.size)
}

pub fn Game.break_storm(edit self) -> Report {
  claim old @plans is some(planned) and planned.is_played_out_in(result)

  // A district gains a point if no other had less on its streets, and otherwise gains nothing.
  claim every seat in 0..@totals.size {
    floods = result.floods()
    is_beaten = any other in 0..floods.size { floods[other] < floods[seat] }
    @totals[seat].points == (old @totals)[seat].points + if is_beaten { 0 } else { 1 }
      and @totals[seat].flooded == (old @totals)[seat].flooded + floods[seat]
  }

  plans = @plans.take() else panic("a storm breaks only after its forecast")
  report = plans.break_storm()
  @totals = scores.after_storm(@totals, report.floods())
  report
}
