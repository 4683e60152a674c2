test "a player who falls too far behind is cut off, and the others aren't" {
  var town = Town(90s)
  town.join("ann")
  town.join("bob")
  for _ in 0..1000 {
    town.tell_everyone("x".repeat(99) + "\n")
    expect not town.take_outbox("bob").is_last
  }

  outbox = town.take_outbox("ann")
  expect outbox.is_last and outbox.text.ends_with("x\nYou fell too far behind.\n")
  expect outbox.text.size < 17_000
}
