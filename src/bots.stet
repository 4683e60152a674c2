// How a computer player chooses its order. It's given only a `View`, which is all that a person in
// its district would be shown.
import ./drains { Rain }
import ./orders { Order }
import ./scores { Score }
import ./plans { View }
import ./water
import ./weather

pub type Skill = sharp | easy

// A bot thinks while every town waits, and more storms than this add only a point to how often it
// scores.
const storms_to_imagine = 16

pub fn choose(skill: Skill, view: View) -> Order uses Random {
  match skill {
    :sharp => best_order(view)
    :easy => any_order()
  }
}

fn any_order() -> Order { orders.all[Random.below(orders.all.size)] }

// Tries each order on the same guesses at the others' secrets. The best is the one that scores most
// often, and then floods least.
fn best_order(view: View) -> Order {
  guesses = List.filled_by(storms_to_imagine, _ => guess_secrets(view))
  orders.all.max_by(order => {
    score = imagined_score(view, order, guesses)
    (score.points, -score.flooded)
  }) else panic("a district has orders")
}

// The rain and the order of each district.
data Guess { rain: List<Rain>, orders: List<Order?> }

// The others may have any rain that could be dealt, and give any order.
fn guess_secrets(view: View) -> Guess {
  var rain = List.filled_by(view.town.size, _ => weather.deal_rain())
  rain[view.seat] = view.rain
  Guess { rain, orders: List.filled_by(view.town.size, _ => any_order()) }
}

fn imagined_score(view: View, order: Order, guesses: [Guess]) -> Score {
  var score = Score {}
  for guess in guesses {
    var given = copy guess.orders
    given[view.seat] = order
    outcomes = water.run_storm(orders.carry_out(view.town, given), guess.rain)
    floods = outcomes.map(outcome => outcome.flooded())
    if scores.is_driest(floods, view.seat) { score.points += 1 }
    score.flooded += floods[view.seat]
  }

  score
}
