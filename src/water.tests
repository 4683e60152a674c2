import random
import ./drains { Units }

const dry = Rain { hill: 0, quay: 0 }

// Three districts, with covers of 3, mains of 4 and outfalls of 5.
fn plain_town() -> List<Drains> {
  List.filled(3, Drains { hill_cover: 3, quay_cover: 3, mains: [4, 4], outfall: 5 })
}

fn on_first_hill(units: Units) -> List<Rain> { [Rain { hill: units, quay: 0 }, dry, dry] }

test "a hill's rain is shared between its mains, and an odd unit goes west" {
  outcomes = run_storm(plain_town(), on_first_hill(7))
  expect outcomes[0].mains == [4, 3]
  expect outcomes.map(outcome => outcome.outfall) == [0, 4, 3]
}

test "what one main can't take goes down the other" {
  var town = plain_town()
  town[0].mains[0] = 1
  expect run_storm(town, on_first_hill(5))[0].mains == [1, 4]
}

test "a cover holds exactly its weight, and lifts with one unit more" {
  expect run_storm(plain_town(), on_first_hill(11))[0].hill == Manhole { in_pipes: 3, on_street: 0 }
  expect run_storm(plain_town(), on_first_hill(12))[0].hill == Manhole { in_pipes: 3, on_street: 1 }
}

// The first quay gets 4 units from each of the other hills, whose other mains are shut.
fn swamped_quay(covers: [Units; 2], own_rain: Units) -> List<Outcome> {
  town = [
    Drains { hill_cover: 3, quay_cover: 3, mains: [4, 4], outfall: 5 },
    Drains { hill_cover: covers[0], quay_cover: 3, mains: [0, 4], outfall: 5 },
    Drains { hill_cover: covers[1], quay_cover: 3, mains: [4, 0], outfall: 5 },
  ]

  downpour = Rain { hill: 4, quay: 0 }
  run_storm(town, [Rain { hill: 0, quay: own_rain }, downpour, downpour])
}

fn floods(outcomes: [Outcome]) -> List<Int> { outcomes.map(outcome => outcome.flooded()) }

test "water backs up to the lightest cover, and then to the next" {
  expect floods(swamped_quay([1, 2], 4)) == [0, 3, 0]
  expect floods(swamped_quay([2, 1], 4)) == [0, 0, 3]
  expect floods(swamped_quay([1, 2], 7)) == [0, 3, 1]
  expect floods(swamped_quay([1, 2], 10)) == [2, 3, 2]
}

test "equal covers share what backs up" { expect floods(swamped_quay([1, 1], 6)) == [0, 2, 2] }

test "a quay floods if no cover above it is lighter" {
  expect floods(swamped_quay([3, 4], 4)) == [4, 0, 0]
}

test "water that backs up tries the hill's other main" {
  var town = plain_town()
  town[0].hill_cover = 1
  outcomes = run_storm(town, [Rain { hill: 4, quay: 0 }, Rain { hill: 0, quay: 8 }, dry])
  expect outcomes[0].mains == [0, 4] and outcomes[0].has_backed_up == [true, false]
  expect floods(outcomes) == [0, 0, 0]
}

test "water that backs up lifts a lighter cover down the other main, and not the hill's" {
  var town = plain_town()
  town[0].hill_cover = 2
  town[0].mains = [4, 8]
  town[2].quay_cover = 1
  rain = [Rain { hill: 8, quay: 0 }, Rain { hill: 0, quay: 8 }, Rain { hill: 0, quay: 2 }]
  expect floods(run_storm(town, rain)) == [0, 0, 4]
}

test "every seat is like every other" (size: TownSize, seed: Int) {
  var rng = random.new(seed), town = List<Drains>(), rain = List<Rain>()
  for _ in 0..size {
    town.push(Drains {
      hill_cover: rng.below(5),
      quay_cover: rng.below(5),
      mains: [rng.below(9), rng.below(9)],
      outfall: rng.below(9),
    })

    rain.push(Rain { hill: rng.below(16), quay: rng.below(12) })
  }

  outcomes = run_storm(town, rain)
  turned = run_storm(town[1..] + town[..1], rain[1..] + rain[..1])
  expect turned == outcomes[1..] + outcomes[..1]
}
