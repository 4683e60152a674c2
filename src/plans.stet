// The secrets of a storm that hasn't broken yet: each district's rain and order. They leave this
// module in two ways only, as one player's `View` or in the `Report` once the storm breaks.
import ./drains { Drains, Rain, Seat, max_districts, min_districts }
import ./keepers { Keeper }
import ./orders { Order }
import ./water { Outcome }
import ./weather { Forecast }

// `is_from_bot` marks the orders that a bot gave.
pub type Plans { forecast: Forecast, orders: List<Order?>, is_from_bot: List<Bool> }
  claim @orders.size == @forecast.town.size and @is_from_bot.size == @orders.size
  claim every seat, is_marked in @is_from_bot { not is_marked or @orders[seat] is not none }

pub fn Plans.new(take forecast: Forecast) -> Plans {
  size = forecast.town.size
  Plans { forecast, orders: List.filled(size, none), is_from_bot: List.filled(size, false) }
}

// This replaces any order that the district gave before.
pub fn Plans.give(edit self, seat: Seat, order: Order, is_from_bot: Bool = false) {
  claim @orders[seat] == order
  claim every other in 0..@orders.size { other == seat or @orders[other] == (old @orders)[other] }
  claim @forecast == old @forecast

  @orders[seat] = order
  @is_from_bot[seat] = is_from_bot
}

pub fn Plans.withdraw_bots_order(edit self, seat: Seat) {
  claim @withdraws(old self, seat)

  if @is_from_bot[seat] { @orders[seat] = none }
  @is_from_bot[seat] = false
}

// If the district had a bot's order, it now has none. Nothing else has changed.
pub spec fn Plans.withdraws(self, before: Plans, seat: Int) -> Bool {
  @forecast == before.forecast and every at, was in before.orders {
    if at == seat and before.is_from_bot[at] {
      @orders[at] is none
    } else {
      @orders[at] == was and @is_from_bot[at] == before.is_from_bot[at]
    }
  }
}

// Everyone may know that a district has given an order, but not which.
pub fn Plans.has_ordered(self, seat: Seat) -> Bool { @orders[seat] is not none }

// What one player may know. `town` is the drains before anyone's order.
pub data View { seat: Seat, town: List<Drains>, rain: Rain, order: Order? }

pub fn Plans.view(self, seat: Seat) -> View {
  View { seat, town: @forecast.town, rain: @forecast.rain[seat], order: @orders[seat] }
}

// A player's view is the same whatever the others' rain and orders are.
pub proof fn view_keeps_secrets(a: Plans, b: Plans, seat: Seat) {
  require a.forecast.town == b.forecast.town and seat < a.orders.size
  require a.forecast.rain[seat] == b.forecast.rain[seat] and a.orders[seat] == b.orders[seat]

  claim a.view(seat) == b.view(seat)
}

pub spec fn Plans.has_order_from(self, seat: Int) -> Bool {
  0 <= seat < @orders.size and @orders[seat] is not none
}

pub spec fn Plans.has_bots_order(self, seat: Int) -> Bool {
  0 <= seat < @orders.size and @is_from_bot[seat]
}

// The district has the order that it had, or else a bot's. Nothing else has changed.
pub spec fn Plans.fills_in(self, before: Plans, seat: Int) -> Bool {
  @forecast == before.forecast and @has_order_from(seat) and every at, was in before.orders {
    if at == seat and was is none {
      @is_from_bot[at]
    } else {
      @orders[at] == was and @is_from_bot[at] == before.is_from_bot[at]
    }
  }
}

// The two differ at most in the secrets of the districts that aren't this player's, and in any
// order that their stand-in gave.
pub spec fn Plans.look_alike(self, other: Plans, keepers: [Keeper], viewer: Str) -> Bool {
  @forecast.town == other.forecast.town
    and keepers.size == @orders.size
    and every seat in 0..keepers.size {
      (@orders[seat] is none) == (other.orders[seat] is none)
        and @is_from_bot[seat] == other.is_from_bot[seat]
        and if keepers[seat].is_person(viewer) or keepers[seat].stands_in_for(viewer) {
          @forecast.rain[seat] == other.forecast.rain[seat]
            and (@is_from_bot[seat] or @orders[seat] == other.orders[seat])
        }
    }
}

// All that happened in a storm. `town` is the drains after the orders. Players are shown these
// fields side by side, so the rules of the water have to hold among them.
pub type Report {
  pub readonly town: List<Drains>,
  pub readonly rain: List<Rain>,
  pub readonly orders: List<Order?>,
  pub readonly outcomes: List<Outcome>,
}
  claim min_districts <= @town.size <= max_districts
  claim @rain.size == @town.size and @orders.size == @town.size and @outcomes.size == @town.size
  claim water.accounts_for(@outcomes, @rain)
  claim every seat in 0..@town.size {
    water.is_balanced(@outcomes, @rain, seat)
      and water.is_within_capacity(@outcomes[seat], @town[seat])
      and water.obeys_weight(@outcomes[seat].hill, @town[seat].hill_cover)
      and water.obeys_weight(@outcomes[seat].quay, @town[seat].quay_cover)
      and water.backs_up_behind_full_pipes(@outcomes, @town, seat)
      and water.spares_heavier_cover(@outcomes, @town, seat)
      and water.backs_up_to_lightest(@outcomes, @town, seat)
  }

// The units on each district's streets.
pub fn Report.floods(self) -> List<Int> {
  claim result.size == @outcomes.size
  claim every seat, outcome in @outcomes {
    result[seat] == outcome.hill.on_street + outcome.quay.on_street
  }

  @outcomes.map(outcome => outcome.flooded())
}

// The report is of this forecast's rain, on its drains as these orders left them.
pub spec fn Plans.is_played_out_in(self, report: Report) -> Bool {
  report.rain == @forecast.rain
    and report.orders == @orders
    and orders.are_carried_out(@forecast.town, @orders, report.town)
}

pub fn Plans.break_storm(self) -> Report {
  claim @is_played_out_in(result)
  claim water.accounts_for(result.outcomes, @forecast.rain)

  // Nothing gets through a gate that a player closed.
  claim every quay in 0..@orders.size {
    if @orders[quay] is some(:close_gate(branch)) {
      result.outcomes[drains.above(quay, branch, @orders.size)].mains[branch] == 0
    }
  }

  town = orders.carry_out(@forecast.town, @orders)
  outcomes = water.run_storm(town, @forecast.rain)
  Report { town, rain: @forecast.rain, orders: @orders, outcomes }
}
