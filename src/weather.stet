// Deals the drains and the rain for a storm. The ranges were tuned by playing bots against each
// other: there's more rain than the town can take, and no one order is usually the best.
import ./drains { Drains, Rain, TownSize, max_districts, min_districts }

// Everyone may see `town`. Each player may see only their own district's `rain`.
pub data Forecast { town: List<Drains>, rain: List<Rain> }
  where min_districts <= town.size <= max_districts and rain.size == town.size

pub fn deal(size: TownSize) -> Forecast {
  claim result.town.size == size
  claim every drains in result.town { are_fair_drains(drains) }
  claim every rain in result.rain { is_fair_rain(rain) }

  Forecast {
    town: List.filled_by(size, _ => deal_drains()),
    rain: List.filled_by(size, _ => deal_rain()),
  }
}

// These two have the ranges that NOTES.md promises.
pub spec fn are_fair_drains(drains: Drains) -> Bool {
  1 <= drains.hill_cover <= 4
    and 1 <= drains.quay_cover <= 4
    and 2 <= drains.mains[0] <= 5
    and 2 <= drains.mains[1] <= 5
    and 4 <= drains.outfall <= 6
}

pub spec fn is_fair_rain(rain: Rain) -> Bool {
  16 <= rain.hill + rain.quay <= 18 and 7 <= rain.hill <= 15
}

fn deal_drains() -> Drains {
  Drains {
    hill_cover: between(1, 4),
    quay_cover: between(1, 4),
    mains: [between(2, 5), between(2, 5)],
    outfall: between(4, 6),
  }
}

// Districts get much the same total, so the secret is mostly where it falls.
pub fn deal_rain() -> Rain {
  total = between(16, 18)
  hill = between(7, 15)
  Rain { hill, quay: total - hill }
}

fn between(low: Int, high: Int) -> Int { low + Random.below(high - low + 1) }
