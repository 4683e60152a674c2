import ./drains { Drains }
import ./plans { Plans }

// Alder's mains are narrow. No cover is lighter than another, so nothing backs up
// unless one is weighed down.
fn view_with(rain: Rain) -> View {
  var town = List.filled(3, Drains { hill_cover: 4, quay_cover: 4, mains: [5, 5], outfall: 6 })
  town[0] = Drains { hill_cover: 4, quay_cover: 4, mains: [2, 2], outfall: 6 }
  View { seat: 0, town, rain, order: none }
}

test "an easy bot picks each order with equal chance" {
  picks = List.filled_by(7000, _ => choose(:easy, view_with(Rain { hill: 15, quay: 1 })))
  for order in orders.all { expect 880 <= picks.count(pick => pick == order) <= 1120 }
}

test "a sharp bot drains a wet hill, and makes a wet quay back up to its neighbors" {
  for _ in 0..20 {
    expect choose(:sharp, view_with(Rain { hill: 15, quay: 1 })) is :clear_main(_)
    expect choose(:sharp, view_with(Rain { hill: 7, quay: 11 })) is :weigh_quay
  }
}
