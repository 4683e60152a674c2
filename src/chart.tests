import ./drains { Rain }
import ./plans { Plans }
import ./weather { Forecast }

const town: List<Drains> = [
  Drains { hill_cover: 1, quay_cover: 2, mains: [2, 3], outfall: 4 },
  Drains { hill_cover: 3, quay_cover: 4, mains: [4, 5], outfall: 5 },
  Drains { hill_cover: 2, quay_cover: 1, mains: [3, 2], outfall: 6 },
]

test "the chart before a storm has each pipe's capacity" {
  expect before_storm(town, 0).lines() == [
    `        ALDER HILL  Birch Hill  Cedar Hill`,
    `          cover 1     cover 3     cover 2`,
    `           /   \       /   \       /   \`,
    `          2     3     4     5     3     2`,
    `         /       \   /       \   /       \`,
    `  Birch Quay  Cedar Quay  ALDER QUAY    (Birch)`,
    `    cover 4     cover 1     cover 2`,
    `       |           |           |`,
    `       5           6           4`,
    `  ~~~~~~~~~~~~~~ river ~~~~~~~~~~~~~~`,
    `  (pipes show what they can carry)`,
  ]
}

test "the chart after a storm has the flows, the floods and the closed gates" {
  var plans = Plans(Forecast { town, rain: List.filled(3, Rain { hill: 6, quay: 3 }) })
  plans.give(0, :close_gate(1))
  expect after_storm(plans.break_storm(), 1).lines() == [
    `        Alder Hill  BIRCH HILL  Cedar Hill`,
    `          cover 1     cover 3     cover 2`,
    `          holds 1     holds 2     holds 1`,
    `           /   \       /   \       /   \`,
    `          2     3     4     X     3     2`,
    `         /       \   /       \   /       \`,
    `  BIRCH QUAY  Cedar Quay  Alder Quay    (Birch)`,
    `    cover 4     cover 1     cover 2`,
    `    holds 2    ~FLOOD 3~    holds 2`,
    `       |           |           |`,
    `       5           6           4`,
    `  ~~~~~~~~~~~~~~ river ~~~~~~~~~~~~~~`,
    `  (pipes show what they carried; X closed gate, ^ backed up)`,
  ]
}

test "a main that backed up is drawn with arrows" {
  dry = Rain { hill: 0, quay: 0 }
  plans =
    Plans(Forecast { town, rain: [Rain { hill: 5, quay: 0 }, Rain { hill: 0, quay: 8 }, dry] })
  expect after_storm(plans.break_storm(), 0).lines()[3..6] == [
    `           ^   \       /   \       /   \`,
    `          1     3     0     0     0     0`,
    `         ^       \   /       \   /       \`,
  ]
}

test "a cover that was weighed down is drawn with its new weight" {
  var plans = Plans(Forecast { town, rain: List.filled(3, Rain { hill: 0, quay: 8 }) })
  plans.give(0, :weigh_quay)
  expect after_storm(plans.break_storm(), 0).lines()[6..9] == [
    `  Birch Quay  Cedar Quay  ALDER QUAY    (Birch)`,
    `    cover 4     cover 1     cover 4`,
    `    holds 3    ~FLOOD 1~    holds 4`,
  ]
}
