import ./orders

test "every pipe that's dealt is worth clearing, and it rains on every street" {
  size = each(3, 4, 5)
  for _ in 0..200 {
    forecast = deal(size)
    for drains in forecast.town {
      expect drains.mains.all(capacity => 0 < capacity < orders.clear_main_capacity)
      expect 0 < drains.outfall < orders.clear_outfall_capacity
    }

    expect forecast.rain.all(rain => rain.hill > 0 and rain.quay > 0)
  }
}

fn many_deals() -> List<Forecast> { List.filled_by(1000, _ => deal(3)) }

fn values_dealt(deals: [Forecast], value: fn(Forecast) -> Int) -> List<Int> {
  Set.of(deals.map(value)).keys().sorted()
}

test "each district is dealt every value in each range, and no other" {
  deals = many_deals()
  for seat in 0..3 {
    expect values_dealt(deals, it => it.town[seat].hill_cover) == [1, 2, 3, 4]
    expect values_dealt(deals, it => it.town[seat].quay_cover) == [1, 2, 3, 4]
    expect values_dealt(deals, it => it.town[seat].mains[0]) == [2, 3, 4, 5]
    expect values_dealt(deals, it => it.town[seat].mains[1]) == [2, 3, 4, 5]
    expect values_dealt(deals, it => it.town[seat].outfall) == [4, 5, 6]
    expect values_dealt(deals, it => it.rain[seat].hill) == [7, 8, 9, 10, 11, 12, 13, 14, 15]
    expect values_dealt(deals, it => it.rain[seat].hill + it.rain[seat].quay) == [16, 17, 18]
  }
}

test "a player's own rain rules out nothing about a neighbor's" {
  deals = many_deals()
  for seat in 0..3 {
    pairs = deals.map(it => (it.rain[seat].hill, it.rain[(seat + 1) % 3].hill))
    expect Set.of(pairs).size == 9 * 9
  }
}
