// Deals the drains and the rain for a storm. The ranges were tuned by playing bots against each
// other: there's more rain than the town can take, and no one order is usually the best.
import ./drains { Drains, Rain, TownSize, max_districts, min_districts }

// Everyone may see `town`. Each player may see only their own district's `rain`.
pub data Forecast { town: List<Drains>, rain: List<Rain> }
  where min_districts <= town.size <= max_districts and rain.size == town.size

pub fn deal(size: TownSize) -> Forecast {
  claim result.town.size == size

  Forecast {
    town: List.filled_by(size, _ => deal_drains()),
    rain: List.filled_by(size, _ => deal_rain()),
  }
}

fn deal_drains() -> Drains {
  Drains {
    hill_cover: between(1, 4),
    quay_cover: between(1, 4),
    mains: [between(2, 5), between(2, 5)],
    outfall: between(4, 6),
  }
}

// Districts get much the same total, so the secret is mostly where it falls.
fn deal_rain() -> Rain {
  total = between(16, 18)
  hill = between(7, 15)
  Rain { hill, quay: total - hill }
}

fn between(low: Int, high: Int) -> Int { low + Random.below(high - low + 1) }
