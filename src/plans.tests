// Alder's hill gets 12 units, and there's no other rain.
fn cloudburst() -> Plans {
  dry = Rain { hill: 0, quay: 0 }
  Plans(Forecast {
    town: List.filled(3, Drains { hill_cover: 2, quay_cover: 2, mains: [4, 4], outfall: 4 }),
    rain: [Rain { hill: 12, quay: 0 }, dry, dry],
  })
}

fn floods(plans: Plans) -> List<Int> { plans.break_storm().floods() }

test "a cleared main steers the flood to a neighbor, who can send it back" {
  var plans = cloudburst()
  expect floods(plans) == [2, 0, 0]

  plans.give(0, :clear_main(1))
  expect floods(plans) == [0, 0, 2]

  plans.give(2, :weigh_quay)
  expect floods(plans) == [0, 0, 0]

  plans.give(2, :close_gate(1))
  expect floods(plans) == [6, 0, 0]
}

test "a view has the player's own rain and latest order" {
  var plans = cloudburst()
  plans.give(0, :weigh_hill)
  plans.give(0, :clear_outfall)
  expect plans.view(0).order == :clear_outfall and plans.view(0).rain.hill == 12
  expect plans.view(1).order == none and plans.view(1).rain.hill == 0
  expect plans.has_ordered(0) and not plans.has_ordered(1)
}

test "a bot's order can be withdrawn, and a person's can't" {
  var plans = cloudburst()
  plans.give(0, :clear_main(1), is_from_bot: true)
  expect floods(plans) == [0, 0, 2]
  plans.withdraw_bots_order(0)
  expect plans == cloudburst()

  plans.give(0, :weigh_hill)
  plans.withdraw_bots_order(0)
  expect plans.view(0).order == :weigh_hill
}
