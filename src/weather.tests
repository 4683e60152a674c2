import ./orders

test "every pipe that's dealt is worth clearing, and it rains on every street" {
  size = each(3, 4, 5)
  for _ in 0..200 {
    forecast = deal(size)
    for drains in forecast.town {
      expect drains.mains.all(capacity => 0 < capacity < orders.clear_main_capacity)
      expect 0 < drains.outfall < orders.clear_outfall_capacity
    }

    expect forecast.rain.all(rain => rain.hill > 0 and rain.quay > 0)
  }
}
