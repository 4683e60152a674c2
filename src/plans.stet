// The secrets of a storm that hasn't broken yet: each district's rain and order. They leave this
// module in two ways only, as one player's `View` or in the `Report` once the storm breaks.
part specs/plans, secrets/plans

import ./drains { Drains, Rain, Seat, max_districts, min_districts }
import ./keepers { Keeper }
import ./orders { Order }
import ./water { Outcome }
import ./weather { Forecast }

// A district's order, if it has one, and who gave it.
type Choice = undecided | by_person(Order) | by_bot(Order)

fn Choice.order(self) -> Order? {
  claim (result is none) == (self is :undecided)

  match self {
    :undecided => none
    :by_person(order) | :by_bot(order) => order
  }
}

pub type Plans { forecast: Forecast, choices: List<Choice> }
  claim @choices.size == @forecast.town.size

pub fn Plans.new(take forecast: Forecast) -> Plans {
  Plans { choices: List.filled(forecast.town.size, Choice.undecided), forecast }
}

// This replaces any order that the district gave before.
pub fn Plans.give(edit self, seat: Seat, order: Order, is_from_bot: Bool = false) {
  claim @choices[seat].order() == order and @differs_only_at(old self, seat)

  @choices[seat] = if is_from_bot { :by_bot(order) } else { :by_person(order) }
}

pub fn Plans.withdraw_bots_order(edit self, seat: Seat) {
  claim @withdraws(old self, seat)

  if @choices[seat] is :by_bot(_) { @choices[seat] = :undecided }
}

// Everyone may know that a district has given an order, but not which.
pub fn Plans.has_ordered(self, seat: Seat) -> Bool { @choices[seat] is not :undecided }

// What one player may know. `town` is the drains before anyone's order.
pub data View { seat: Seat, town: List<Drains>, rain: Rain, order: Order? }

pub fn Plans.view(self, seat: Seat) -> View {
  View { seat, town: @forecast.town, rain: @forecast.rain[seat], order: @choices[seat].order() }
}

// All that happened in a storm. `town` is the drains after the orders. Players are shown these
// fields side by side, so the rules of the water have to hold among them.
pub type Report {
  pub readonly town: List<Drains>,
  pub readonly rain: List<Rain>,
  pub readonly orders: List<Order?>,
  pub readonly outcomes: List<Outcome>,
}
  claim min_districts <= @town.size <= max_districts
  claim @rain.size == @town.size and @orders.size == @town.size and @outcomes.size == @town.size
  claim water.accounts_for(@outcomes, @rain)
  claim every seat in 0..@town.size {
    water.is_balanced(@outcomes, @rain, seat)
      and water.is_within_capacity(@outcomes[seat], @town[seat])
      and water.obeys_weight(@outcomes[seat].hill, @town[seat].hill_cover)
      and water.obeys_weight(@outcomes[seat].quay, @town[seat].quay_cover)
      and water.backs_up_behind_full_pipes(@outcomes, @town, seat)
      and water.spares_heavier_cover(@outcomes, @town, seat)
      and water.backs_up_to_lightest(@outcomes, @town, seat)
  }

// The units on each district's streets.
pub fn Report.floods(self) -> List<Int> {
  claim result.size == @outcomes.size
  claim every seat, outcome in @outcomes {
    result[seat] == outcome.hill.on_street + outcome.quay.on_street
  }

  @outcomes.map(outcome => outcome.flooded())
}

pub fn Plans.break_storm(self) -> Report {
  claim @is_played_out_in(result)
  claim water.accounts_for(result.outcomes, @forecast.rain)

  // Nothing gets through a gate that a player closed.
  claim every quay in 0..@choices.size {
    if @choices[quay].order() is some(:close_gate(branch)) {
      result.outcomes[drains.above(quay, branch, @choices.size)].mains[branch] == 0
    }
  }

  given = @choices.map(choice => choice.order())
  town = orders.carry_out(@forecast.town, given)
  outcomes = water.run_storm(town, @forecast.rain)
  Report { town, rain: @forecast.rain, orders: given, outcomes }
}
