// Measures how often a bot scores against opponents who order at random. It's a script because
// that many storms are slow in a test.
import /src/bots { Skill }
import /src/drains { TownSize }
import /src/orders
import /src/plans { Plans, View }
import /src/scores
import /src/weather

const storms = 10_000

// The bot takes each seat in turn.
fn percent_scored(skill: Skill, size: TownSize) -> F64 {
  var points = 0
  for storm in 0..storms {
    var plans = Plans(weather.deal(size))
    for seat in 0..size { plans.give(seat, orders.all[Random.below(orders.all.size)]) }
    seat = storm % size
    plans.give(seat, bots.choose(skill, View { ..plans.view(seat), order: none }))
    if scores.is_driest(plans.break_storm().floods(), seat) { points += 1 }
  }

  100.0 * F64(points) / F64(storms)
}

fn main() {
  for (size, least) in [(3, 52.0), (5, 37.0)] {
    (sharp, easy) = (percent_scored(:sharp, size), percent_scored(:easy, size))
    Console.print("{size} districts: sharp {sharp.to_fixed(1)}%, easy {easy.to_fixed(1)}%")
    if sharp < least { panic("a sharp bot has to score in {least}% of storms") }
  }
}
