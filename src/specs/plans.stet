// The terms that the claims about plans are written in. None of this is built into the program.
part of plans

pub spec fn Plans.has_order_from(self, seat: Int) -> Bool {
  0 <= seat < @choices.size and @choices[seat] is not :undecided
}

pub spec fn Plans.has_bots_order(self, seat: Int) -> Bool {
  0 <= seat < @choices.size and @choices[seat] is :by_bot(_)
}

// Nothing but this district's order has changed.
spec fn Plans.differs_only_at(self, before: Plans, seat: Int) -> Bool {
  @forecast == before.forecast
    and 0 <= seat < @choices.size
    and every other, was in before.choices { other == seat or @choices[other] == was }
}

// The district has the order that it had, or else a bot's. Nothing else has changed.
pub spec fn Plans.fills_in(self, before: Plans, seat: Int) -> Bool {
  @differs_only_at(before, seat)
    and if before.has_order_from(seat) {
      @choices[seat] == before.choices[seat]
    } else {
      @has_bots_order(seat)
    }
}

// If the district had a bot's order, it now has none. Nothing else has changed.
pub spec fn Plans.withdraws(self, before: Plans, seat: Int) -> Bool {
  @differs_only_at(before, seat)
    and if before.has_bots_order(seat) {
      not @has_order_from(seat)
    } else {
      @choices[seat] == before.choices[seat]
    }
}

// The report is of this forecast's rain, on its drains as these orders left them.
pub spec fn Plans.is_played_out_in(self, report: Report) -> Bool {
  report.rain == @forecast.rain
    and report.orders.size == @choices.size
    and (every seat, choice in @choices { report.orders[seat] == choice.order() })
    and orders.are_carried_out(@forecast.town, report.orders, report.town)
}
