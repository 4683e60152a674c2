// Ann, Bob and Cat, at the moment that their fifth storm breaks. Only its news is still unread.
fn after_last_storm(broke: MonotonicTime) -> Town {
  var now = broke - 40s
  var town = started(3, now)
  for storm in 1..=5 {
    town.keep_time(now)
    _ = read_news(edit town)
    for name in names[..3] { town.act(name, :order("weigh", "hill"), now) }
    if storm < 5 { now += 10s }
  }

  town
}

test "a start in the pause after a game gets only the roll call, and isn't remembered" {
  broke = Clock.monotonic()
  var town = after_last_storm(broke)
  roll_call = "In town: ann, bob, cat. In 10 seconds, type `start` to play.\n"
  expect read_news(edit town).all(news => news.ends_with(roll_call))

  town.act("cat", :start, broke + 500ms)
  expect read_news(edit town) == ["", "", roll_call]
  town.act("bob", :order("clear", "outfall"), broke + 500ms)
  expect read_news(edit town) == ["", "The game hasn't started. {roll_call}", ""]

  town.keep_time(broke + 10s)
  expect read_news(edit town) == ["", "", ""]
  town.act("cat", :start, broke + 10s)
  expect read_news(edit town).all(news => news.contains("Storm 1 of 5"))
  expect not town.running_game().has_ordered("bob")
}

test "coming, going and talking don't change the pause after a game" {
  broke = Clock.monotonic()
  var town = after_last_storm(broke)
  _ = read_news(edit town)
  town.leave("cat", broke)
  expect read_news(edit town) == List.filled(
    2,
    "cat has left. In town: ann, bob. A game needs 1 more. Wait, or type `add bot`.\n",
  )

  town.join("dan", none, broke + 3.5s)
  present = "In town: ann, bob, dan."
  joined = "dan has joined. {present} In 7 seconds, type `start` to play.\n"
  expect read_news(edit town) == [joined, joined, joined + town.key_line("dan")]

  town.act("dan", :say("hi"), broke + 9s)
  expect read_news(edit town) == List.filled(3, "<dan> hi\n")

  (elapsed, advice) = each(
    (9s - 1us, "In 2 seconds, type"),
    (9s, "In 1 second, type"),
    (9.5s, "In 1 second, type"),
    (10s - 1us, "In 1 second, type"),
    (10s, "Type"),
    (1000h, "Type"),
  )

  town.act("ann", :look, broke + elapsed)
  expect read_news(edit town)
    == ["{present} {advice} `start` to play.\n{town.key_line("ann")}", "", ""]
  town.act("dan", :start, broke + elapsed)
  expect read_news(edit town)[0].contains("Storm 1 of 5") == (elapsed >= 10s)
}
