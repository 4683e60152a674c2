// One game: a run of storms among the same players, and the scores so far.
part specs/game, secrets/game

import ./bots
import ./drains { Seat, max_districts, min_districts }
import ./keepers { Keeper }
import ./orders { Order }
import ./plans { Plans, Report, View }
import ./scores { Score }
import ./weather

pub const storms_per_game = 5

// `keepers` has one for each district. `storm` counts from 1. There are no `plans` between a
// storm's breaking and the next one's forecast.
pub type Game {
  pub readonly keepers: List<Keeper>,
  pub readonly totals: List<Score>,
  pub readonly storm: Int = 0,
  plans: Plans? = none,
}
  claim min_districts <= @keepers.size <= max_districts and @totals.size == @keepers.size

  // Nobody changes district, and nothing but a storm changes the scores.
  claim every method { @keeps_districts(old self) }
  claim every method except [hand_to_stand_in, hand_back] { @keepers == old @keepers }
  claim every method except [break_storm] { @totals == old @totals }

  // No storm is ever waiting for a bot's order.
  claim if @plans is some(plans) {
    every seat, keeper in @keepers { keeper is :person(_) or plans.has_order_from(seat) }
  }

  // A person's district never has a bot's order.
  claim if @plans is some(plans) {
    every seat, keeper in @keepers { keeper is not :person(_) or not plans.has_bots_order(seat) }
  }

pub table Refusal | advice: Str {
  between_storms  | "Too late: that storm has broken. Wait for the next forecast."
  no_such_order   | "That isn't one of your orders. Type `look` to see them."
}

pub fn Game.new(take keepers: List<Keeper>) -> Game {
  require min_districts <= keepers.size <= max_districts
  claim every total in result.totals { total.points == 0 and total.flooded == 0 }

  Game { totals: List.filled(keepers.size, Score {}), keepers }
}

pub fn Game.seat(self, name: Str) -> Seat {
  @keepers.find_where(it => it.is_person(name)) else panic("each person has a district")
}

pub fn Game.labels(self) -> List<Text> { @keepers.map(keeper => keeper.label()) }

pub fn Game.is_planning(self) -> Bool { @plans is not none }

pub fn Game.is_over(self) -> Bool { @storm == storms_per_game and not @is_planning() }

pub fn Game.forecast_storm(edit self) {
  require not @is_planning() and not @is_over()

  // No bot gives an order for a person.
  claim every name: Text { not @has_order_from(name) }

  var plans = Plans(weather.deal(@keepers.size))
  for seat in 0..@keepers.size {
    // So far, just the bots before this seat have given orders.
    invariant every at, keeper in @keepers {
      plans.has_order_from(at) == (at < seat and keeper is not :person(_))
    }

    consult_bot(@keepers, seat, edit plans)
  }

  @storm += 1
  @plans = plans
}

pub fn Game.view(self, name: Str) -> View? { @plans?.view(@seat(name)) }

// Returns the order's full wording.
pub fn Game.give_order(edit self, name: Str, verb: Str, target: Str) -> Text fails Refusal {
  seat = @seat(name)
  edit plans = @plans else fail Refusal.between_storms
  order = orders.find(verb, target, seat, @keepers.size) else fail Refusal.no_such_order
  plans.give(seat, order)
  order.wording(seat, @keepers.size)
}

pub fn Game.has_ordered(self, name: Str) -> Bool { @plans?.has_ordered(@seat(name)) == true }

pub fn Game.yet_to_order(self, names: [Text]) -> List<Text> {
  claim result == names.filter(name => not @has_order_from(name))

  names.filter(name => not @has_ordered(name))
}

pub fn Game.break_storm(edit self) -> Report {
  claim old @plans is some(planned) and planned.is_played_out_in(result)

  // A district gains a point if no other had less on its streets, and otherwise gains nothing.
  claim every seat in 0..@totals.size {
    floods = result.floods()
    is_beaten = any other in 0..floods.size { floods[other] < floods[seat] }
    @totals[seat].points == (old @totals)[seat].points + if is_beaten { 0 } else { 1 }
      and @totals[seat].flooded == (old @totals)[seat].flooded + floods[seat]
  }

  plans = @plans.take() else panic("a storm breaks only after its forecast")
  report = plans.break_storm()
  @totals = scores.after_storm(@totals, report.floods())
  report
}

pub fn Game.has_stand_in_for(self, name: Str) -> Bool { @keepers.any(it => it.stands_in_for(name)) }

// A bot takes this person's district until the game ends or they come back.
pub fn Game.hand_to_stand_in(edit self, name: Str) {
  claim @hands_over(old self, name)
  claim @stand_ins() == (old self).stand_ins() + 1
  claim every other: Text {
    other == name or @has_order_from(other) == (old self).has_order_from(other)
  }

  seat = @seat(name)
  @keepers[seat] = :stand_in(name)
  if edit @plans is some(plans) { consult_bot(@keepers, seat, edit plans) }
}

// This person takes their district back from their stand-in, which takes back any order of its own.
pub fn Game.hand_back(edit self, name: Str) {
  claim @hands_back(old self, name)
  claim @stand_ins() == (old self).stand_ins() - 1

  seat = @keepers.find_where(it => it.stands_in_for(name)) else panic("they have a stand-in")
  @keepers[seat] = :person(name)
  if edit @plans is some(plans) { plans.withdraw_bots_order(seat) }
}

// If a bot has this district, and the coming storm has no order from it yet, the bot gives one.
fn consult_bot(keepers: [Keeper], seat: Seat, edit plans: Plans) {
  claim if keepers[seat] is :person(_) {
    plans == old plans
  } else {
    plans.fills_in(old plans, seat)
  }

  // The bot is shown only its own district's view, and its order is what it chooses from that.
  claim before bots.choose(_, view) { view == (old plans).view(seat) }
  claim plans == old plans or (last bots.choose returned order and plans.view(seat).order == order)

  skill = keepers[seat].skill() else return
  if plans.has_ordered(seat) { return }
  plans.give(seat, bots.choose(skill, plans.view(seat)), is_from_bot: true)
}
