// What a player can have their crew do before a storm. An order has no way to name another
// district's cover or gate.
import ./drains {
  Branch, Drains, Seat, TownSize, Units, above, below, district_name, max_districts, min_districts,
}

pub const clear_main_capacity = 8
pub const clear_outfall_capacity = 10
pub const sandbag_weight = 2

// A main is cleared from the hill where it starts, and its gate is at the quay where it ends.
pub type Order = clear_main(Branch) | clear_outfall | close_gate(Branch) | weigh_hill | weigh_quay

pub const all: List<Order> = [
  :clear_main(0),
  :clear_main(1),
  :clear_outfall,
  :close_gate(0),
  :close_gate(1),
  :weigh_hill,
  :weigh_quay,
]

// Whether the gate at the foot of this hill's main is closed.
pub fn is_gate_closed(orders: [Order?], hill: Seat, branch: Branch) -> Bool {
  orders[below(hill, branch, orders.size)] == :close_gate(branch)
}

// Carries out each district's order, if it gave one. They all take effect at once.
pub fn carry_out(town: [Drains], orders: [Order?]) -> List<Drains> {
  require min_districts <= town.size <= max_districts and orders.size == town.size
  claim are_carried_out(town, orders, result)

  List.filled_by(town.size, seat => {
    drains = town[seat]
    order = orders[seat]
    Drains {
      hill_cover: drains.hill_cover + if order == :weigh_hill { sandbag_weight } else { 0 },
      quay_cover: drains.quay_cover + if order == :weigh_quay { sandbag_weight } else { 0 },
      mains: [main_capacity(town, orders, seat, 0), main_capacity(town, orders, seat, 1)],
      outfall: if order == :clear_outfall { clear_outfall_capacity } else { drains.outfall },
    }
  })
}

// Each order has done just what NOTES.md says, and nothing else has changed.
pub spec fn are_carried_out(before: [Drains], orders: [Order?], after: [Drains]) -> Bool {
  after.size == before.size and every seat in 0..before.size {
    (was, now, order) = (before[seat], after[seat], orders[seat])
    now.hill_cover == was.hill_cover + (if order is some(:weigh_hill) { 2 } else { 0 })
      and now.quay_cover == was.quay_cover + (if order is some(:weigh_quay) { 2 } else { 0 })
      and now.outfall == (if order is some(:clear_outfall) { 10 } else { was.outfall })
      and every branch in 0..2 {
        is_closed = orders[below(seat, branch, before.size)] == :close_gate(branch)
        is_cleared = order == :clear_main(branch)
        now.mains[branch] == if is_closed { 0 } else if is_cleared { 8 } else { was.mains[branch] }
      }
  }
}

// A closed gate stops even a main that has been cleared.
fn main_capacity(town: [Drains], orders: [Order?], hill: Seat, branch: Branch) -> Units {
  if is_gate_closed(orders, hill, branch) { return 0 }
  if orders[hill] == :clear_main(branch) { clear_main_capacity } else { town[hill].mains[branch] }
}

// What this district's player types for an order, such as "clear birch".
pub fn Order.wording(self, seat: Seat, size: TownSize) -> Text {
  match self {
    :clear_main(branch) => "clear {district_name(below(seat, branch, size)).lower_ascii()}"
    :clear_outfall => "clear outfall"
    :close_gate(branch) => "close {district_name(above(seat, branch, size)).lower_ascii()}"
    :weigh_hill => "weigh hill"
    :weigh_quay => "weigh quay"
  }
}

// Finds the order that a player typed. Its target may be shortened.
pub fn find(verb: Str, target: Str, seat: Seat, size: TownSize) -> Order? {
  all.first_where(order => order.wording(seat, size).starts_with("{verb} {target}"))
}
