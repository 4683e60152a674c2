import ./drains { Drains, Rain }
import ./plans { Plans }
import ./weather { Forecast }

const labels: List<Text> = ["ann", "bob", "cat"]

fn planned() -> Plans {
  var plans = Plans(Forecast {
    town: [
      Drains { hill_cover: 1, quay_cover: 2, mains: [2, 3], outfall: 4 },
      Drains { hill_cover: 3, quay_cover: 4, mains: [4, 5], outfall: 5 },
      Drains { hill_cover: 2, quay_cover: 1, mains: [3, 2], outfall: 6 },
    ],
    rain: [Rain { hill: 6, quay: 3 }, Rain { hill: 9, quay: 2 }, Rain { hill: 5, quay: 4 }],
  })

  plans.give(0, :close_gate(1))
  plans.give(1, :weigh_quay)
  plans
}

test "a briefing has the player's forecast and what each order would do" {
  expect briefing(planned().view(0), labels).lines()[11..] == [
    "Your secret forecast: 6 units on Alder Hill, 3 on Alder Quay. Choose one order:",
    "  clear birch    main to Birch Quay (bob): 2 -> 8",
    "  clear cedar    main to Cedar Quay (cat): 3 -> 8",
    "  clear outfall  your outfall to the river: 4 -> 10",
    "  close cedar    main from Cedar Hill (cat): 3 -> 0",
    "> close birch    main from Birch Hill (bob): 5 -> 0",
    "  weigh hill     your hill's cover: 1 -> 3",
    "  weigh quay     your quay's cover: 2 -> 4",
  ]
}

test "the aftermath reveals the orders, names the flooded streets and accounts for the rain" {
  totals = [Score { points: 2 }, Score { points: 0 }, Score { points: 1 }]
  expect aftermath(planned().break_storm(), 0, labels, totals).lines()[13..] == [
    "District  Player  Rain  Order        Flood  Points",
    "Alder     ann     6+3   close birch  0      2",
    "Birch     bob     9+2   weigh quay   2      0",
    "Cedar     cat     5+4   (none)       4      1",
    "Covers danced! Flooded: Birch Hill 2, Cedar Quay 4.",
    "Rain 29 = 8 in the pipes + 6 on the streets + 15 in the river.",
    "Driest: Alder (ann).",
  ]
}

test "a shared win names each winner" {
  totals = [Score { points: 2 }, Score { points: 1 }, Score { points: 2 }]
  expect winners(labels, totals) == "The game goes to Alder (ann) and Cedar (cat).\n"
}
