const silted = Drains { hill_cover: 1, quay_cover: 4, mains: [2, 3], outfall: 5 }

fn with_orders(orders: List<Order?>) -> List<Drains> {
  carry_out(List.filled(orders.size, silted), orders)
}

test "clearing and weighing change one thing in the player's own district" {
  (order, changed) = each(
    (Order.clear_main(0), Drains { ..silted, mains: [8, 3] }),
    (Order.clear_main(1), Drains { ..silted, mains: [2, 8] }),
    (Order.clear_outfall, Drains { ..silted, outfall: 10 }),
    (Order.weigh_hill, Drains { ..silted, hill_cover: 3 }),
    (Order.weigh_quay, Drains { ..silted, quay_cover: 6 }),
  )

  expect with_orders([none, order, none]) == [silted, changed, silted]
}

test "a gate closes the main that comes down to the player's quay" {
  expect with_orders([:close_gate(0), none, none, none])
    == [silted, silted, silted, Drains { ..silted, mains: [0, 3] }]
  expect with_orders([:close_gate(1), none, none, none])
    == [silted, silted, Drains { ..silted, mains: [2, 0] }, silted]
}

test "a closed gate beats a cleared main" {
  expect with_orders([:clear_main(0), :close_gate(0), none])[0].mains == [0, 3]
}

test "an order is found by its wording, or by its target's first letter" {
  size = each(3, 4, 5)
  for seat in 0..size {
    for order in all {
      [verb, target] = order.wording(seat, size).words().list() else panic("two words")
      expect find(verb, target, seat, size) == order
      expect find(verb, target[..1], seat, size) == order
    }
  }
}

test "a player can't reach a pipe that doesn't touch their district" {
  expect find("clear", "cedar", 0, 5) == :clear_main(1)
  expect find("close", "elder", 0, 5) == :close_gate(0)
  expect find("clear", "elder", 0, 5) == none
  expect find("close", "cedar", 0, 5) == none
  expect find("close", "outfall", 0, 5) == none
  expect find("weigh", "birch", 0, 5) == none
}
