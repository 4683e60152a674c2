// Has the others repeat generated routines of nuisances, and checks what a person is sent.

type Other = Int where 1 <= it < 5

type Nuisance =
  | arrive(Other)
  | depart(Other)
  | talk(Other)
  | rant(Other)
  | play(Other, Play)
  | drop_in(Other)
  | swap_bot(Other)

type Play = start | order | look | add_bot | remove_bot

fn do_nuisance(edit town: Town, nuisance: Nuisance, now: MonotonicTime) {
  match nuisance {
    :arrive(who) => {
      is_back = town.game?.has_stand_in_for(names[who]) == true
      town.join(names[who], if is_back { town.key_of(names[who]) } else { none }, now) catch _ {}
    }
    :depart(who) => if town.names().has(names[who]) { town.leave(names[who], now) }
    :talk(who) => if town.names().has(names[who]) { town.act(names[who], :say("hey"), now) }
    :rant(who) => if town.names().has(names[who]) {
      town.act(names[who], :say("hey".pad_end(64, 'y').repeat(5)), now)
    }
    :play(who, play) => if town.names().has(names[who]) {
      action: Action = match play {
        :start => :start
        :order => :order("weigh", "hill")
        :look => :look
        :add_bot => :add_bot(:easy)
        :remove_bot => :remove_bot
      }

      town.act(names[who], action, now)
    }
    :drop_in(who) => for step in [Nuisance.arrive(who), :talk(who), :talk(who), :depart(who)] {
      do_nuisance(edit town, step, now)
    }
    :swap_bot(who) => for play in [Play.add_bot, :remove_bot] {
      do_nuisance(edit town, :play(who, play), now)
    }
  }
}

test "whatever the others keep doing, a player is sent only a few lines a second" (
  routine: [Nuisance; 6],
) {
  gap = each(0s, 100ms, 1s)
  start = Clock.monotonic()
  var town = gathered(1, start), now = start, lines = 0, messages = 0
  for _ in 0..60 {
    for nuisance in routine { do_nuisance(edit town, nuisance, now) }
    news = town.take_outbox("ann").text
    lines += news.count("\n")
    messages += news.count("> hey")

    // There are four other places, and each may say five lines and then one every 2 seconds.
    expect messages <= 4 * (5 + (now - start).ms() / 2000)
    expect lines <= 75 + 4 * (now - start).ms() / 1000

    now += gap
    town.keep_time(now)
  }
}

test "whatever anyone does, a person keeps their key, and nobody else is shown it" (
  routine: [Nuisance; 8],
) {
  var now = Clock.monotonic()
  var town = Town("main", 1s, now), owners = Map<Text, Name>()
  town.join("ann", none, now)
  anns_key = town.key_of("ann")
  for _ in 0..20 {
    for nuisance in routine {
      do_nuisance(edit town, nuisance, now)
      people = town.people.map(person => copy person.name)
      for name in people { owners[town.key_of(name)] = name }
      for at, news in read_news(edit town) {
        expect owners.all((key, owner) => owner == people[at] or not news.contains(key))
      }
    }

    now += 10s
    town.keep_time(now)
  }

  expect town.key_of("ann") == anns_key
}
