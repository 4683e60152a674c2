// Proves that what a player is told before a storm doesn't depend on anyone else's rain or order.
// It runs two towns side by side, which differ in those secrets. Nothing calls this code.
part of town

// Both are waiting for a storm. They differ at most in the secrets of players other than the
// viewer, and in what those players have been told. The viewer's district is still theirs under a
// stand-in, but an order that the stand-in gave may differ.
spec fn Town.looks_alike(self, other: Town, viewer: Name) -> Bool {
  @game is some(game)
    and other.game is some(other_game)
    and game.looks_alike(other_game, viewer)
    and @deadline == other.deadline
    and @roll == other.roll
    and @arrivals == other.arrivals
    and identical(@keys, other.keys)
    and @spare_talk == other.spare_talk
    and people_look_alike(@people, other.people, viewer)
}

spec fn people_look_alike(a: [Person], b: [Person], viewer: Name) -> Bool {
  a.size == b.size and every at in 0..a.size {
    a[at].name == b[at].name
      and a[at].talk == b[at].talk
      and (a[at].name != viewer or a[at].outbox == b[at].outbox)
  }
}

// The viewer still can't tell the towns apart, or else the storm has broken in both.
spec fn are_secrets_kept(a: Town, b: Town, viewer: Name) -> Bool {
  a.looks_alike(b, viewer) or (a.coming_storm() is none and b.coming_storm() is none)
}

pub proof fn briefing_keeps_secrets(a: Town, b: Town, viewer: Name, now: MonotonicTime) {
  require a.looks_alike(b, viewer)

  claim a.situation(viewer, now) == b.situation(viewer, now)
}

// The functions below cover each way that the hall can change a town. Whatever any player
// does, and however much time passes, the viewer is told the same in both.
pub fn action_keeps_secrets(
  edit a: Town,
  edit b: Town,
  viewer: Name,
  actor: Name,
  action: Action,
  now: MonotonicTime,
) -> ProofOnly<Bool> fails nothing {
  proved require a.looks_alike(b, viewer)
  claim result by { unfold Town.act }

  if action is :order(verb, target) {
    return order_keeps_secrets(edit a, edit b, viewer, actor, (verb, target), (verb, target), now)
  }

  if action is :say(message) {
    return talk_keeps_secrets(edit a, edit b, viewer, actor, message, now)
  }

  proof briefing_keeps_secrets(a, b, viewer, now)
  a.act(actor, action, now)
  b.act(actor, action, now)

  // The search is much shorter if it takes `looks_alike` a part at a time.
  prove if action is :start { a.looks_alike(b, viewer) }
  prove a.deadline == b.deadline
  prove a.roll == b.roll and a.arrivals == b.arrivals and a.spare_talk == b.spare_talk
  prove a.game is some(game) and b.game is some(other) and game.looks_alike(other, viewer)
  prove a.people.size == b.people.size
  prove every at in 0..a.people.size { a.people[at].talk == b.people[at].talk }
  proof_only(a.looks_alike(b, viewer))
}

fn talk_keeps_secrets(
  edit a: Town,
  edit b: Town,
  viewer: Name,
  speaker: Name,
  message: Str,
  now: MonotonicTime,
) -> ProofOnly<Bool> fails nothing {
  proved require a.looks_alike(b, viewer)
  claim result by {
    unfold Town.act
    unfold Town.say
  }

  // The speaker has the same place in both towns, and so the same allowance.
  spec place = a.people.find_where(person => person.name == speaker)
  prove place == b.people.find_where(person => person.name == speaker)
  prove if place is some(at) { identical(a.people[at].talk, b.people[at].talk) }

  prove every at in 0..a.people.size {
    a.people[at].name != viewer or identical(a.people[at].outbox, b.people[at].outbox)
  }

  a.act(speaker, :say(message), now)
  b.act(speaker, :say(message), now)
  prove a.people.size == b.people.size
  prove place is some(at) and a.people[at].talk == b.people[at].talk
  prove every at in 0..a.people.size { a.people[at].name == b.people[at].name }
  prove every at in 0..a.people.size { a.people[at].name != speaker or at == place }
  prove every at in 0..a.people.size { a.people[at].talk == b.people[at].talk }
  prove every at in 0..a.people.size {
    a.people[at].name != viewer or a.people[at].outbox == b.people[at].outbox
  } by {
    cases at == place
  }

  proof_only(a.looks_alike(b, viewer))
}

pub fn leaving_keeps_secrets(
  edit a: Town,
  edit b: Town,
  viewer: Name,
  leaver: Name,
  now: MonotonicTime,
) -> ProofOnly<Bool> fails nothing {
  proved require a.looks_alike(b, viewer)
  claim result by { unfold Town.leave }

  proof same_people_remain(a.people, b.people, viewer, leaver)
  prove a.awaits_other_than(leaver) == b.awaits_other_than(leaver)
  spec before = (a.running_game(), b.running_game())

  a.leave(leaver, now)
  b.leave(leaver, now)

  // The storm breaks in both towns or in neither. Then `looks_alike` is taken a part at a time.
  prove (a.coming_storm() is none) == (b.coming_storm() is none)
  prove if a.coming_storm() is not none {
    a.running_game().looks_alike(b.running_game(), viewer)
  } by {
    stand_ins_look_alike(before, (a.running_game(), b.running_game()), viewer, leaver)
  }

  prove if a.coming_storm() is not none { a.deadline == b.deadline and a.roll == b.roll }
  prove if a.coming_storm() is not none { people_look_alike(a.people, b.people, viewer) }
  proof_only(are_secrets_kept(a, b, viewer))
}

// The visitor may be the viewer, coming back to a district whose stand-in's order differs.
pub fn joining_keeps_secrets(
  edit a: Town,
  edit b: Town,
  viewer: Name,
  visitor: Name,
  key: Text?,
  now: MonotonicTime,
) -> ProofOnly<Bool> fails nothing {
  proved require a.looks_alike(b, viewer)
  claim result by {
    unfold Town.join
    unfold Town.come_back
  }

  spec before = (a.running_game(), b.running_game())
  spec towns = (a, b)
  prove a.is_connected(visitor) == b.is_connected(visitor)

  refusal = try_to_join(edit a, visitor, key, now)
  is_same_reply = refusal == try_to_join(edit b, visitor, key, now)

  prove is_same_reply
  prove a.running_game().looks_alike(b.running_game(), viewer) by {
    if refusal is none {
      returns_look_alike(before, (a.running_game(), b.running_game()), viewer, visitor)
    }
  }

  // The search is much shorter if it takes `looks_alike` a part at a time.
  prove a.deadline == b.deadline and a.roll == b.roll
  prove a.arrivals == b.arrivals
  prove a.spare_talk == b.spare_talk
  prove identical(a.keys, b.keys)
  prove if refusal is none and visitor == viewer {
    a.running_game().view(viewer) == b.running_game().view(viewer)
  }

  prove people_look_alike(a.people, b.people, viewer) by {
    if refusal is none { same_return_is_told(towns, (a, b), viewer, visitor, now) }
  }

  proof_only(a.looks_alike(b, viewer) and is_same_reply)
}

proof fn same_return_is_told(
  before: (Town, Town),
  after: (Town, Town),
  viewer: Name,
  visitor: Name,
  now: MonotonicTime,
) {
  require people_look_alike(before.0.people, before.1.people, viewer)
  require before.0.spare_talk == before.1.spare_talk
  require after.0.tells_of_return(before.0, visitor, now)
  require after.1.tells_of_return(before.1, visitor, now)
  require after.0.news_of_return(visitor, now) == after.1.news_of_return(visitor, now)
  require visitor != viewer or after.0.situation(viewer, now) == after.1.situation(viewer, now)

  claim people_look_alike(after.0.people, after.1.people, viewer)
}

fn try_to_join(edit town: Town, name: Name, key: Text?, now: MonotonicTime) -> Refusal? {
  town.join(name, key, now) catch refusal { return refusal }
  none
}

// The rest of a town's public methods that change it. Add a case for each new one.
pub type Upkeep = keep_time | tell(Text) | take_outbox

pub fn upkeep_keeps_secrets(
  edit a: Town,
  edit b: Town,
  viewer: Name,
  person: Name,
  upkeep: Upkeep,
  now: MonotonicTime,
) -> ProofOnly<Bool> fails nothing {
  proved require a.looks_alike(b, viewer)
  claim result by { unfold Town.keep_time }

  var is_same_reply = true
  match upkeep {
    :keep_time => {
      a.keep_time(now)
      b.keep_time(now)
    }
    :tell(text) => {
      a.tell(person, text)
      b.tell(person, text)
    }
    :take_outbox => {
      is_same_reply = a.take_outbox(person) == b.take_outbox(person) or person != viewer
    }
  }

  proof_only(are_secrets_kept(a, b, viewer) and is_same_reply)
}

// The same holds if another player gives one order in one town, and any other order in the other.
// Each order is a verb and a target, as typed.
pub fn order_keeps_secrets(
  edit a: Town,
  edit b: Town,
  viewer: Name,
  actor: Name,
  in_a: (Text, Text),
  in_b: (Text, Text),
  now: MonotonicTime,
) -> ProofOnly<Bool> fails nothing {
  proved require a.looks_alike(b, viewer)
  proved require in_a == in_b
    or (actor != viewer
      and a.game is some(game)
      and game.is_order(actor, in_a.0, in_a.1)
      and game.is_order(actor, in_b.0, in_b.1))
  claim result by {
    unfold Town.act
    unfold Town.give_order
  }

  // These copies stand for the games partway through `act`, where it lists who has yet to order.
  var game_a = copy a.running_game(), game_b = copy b.running_game()
  _ = game_a.give_order(actor, in_a.0, in_a.1) catch _ {}
  _ = game_b.give_order(actor, in_b.0, in_b.1) catch _ {}
  prove game_a.looks_alike(game_b, viewer)
  prove a.names() == b.names()
  proof same_people_are_awaited(game_a, game_b, viewer, a.names())

  a.act(actor, :order(in_a.0, in_a.1), now)
  b.act(actor, :order(in_b.0, in_b.1), now)
  prove (a.coming_storm() is none) == (b.coming_storm() is none)
  prove if a.coming_storm() is not none { a.running_game().looks_alike(b.running_game(), viewer) }
  prove if a.coming_storm() is not none { people_look_alike(a.people, b.people, viewer) } by {
    cases game_a.is_order(actor, in_a.0, in_a.1)
    cases actor == viewer
  }

  proof_only(are_secrets_kept(a, b, viewer))
}

proof fn same_people_remain(a: [Person], b: [Person], viewer: Name, leaver: Name) {
  require people_look_alike(a, b, viewer)
  claim people_look_alike(
    a.filter(person => person.name != leaver),
    b.filter(person => person.name != leaver),
    viewer,
  )

  if a.size > 0 {
    same_people_remain(a[..a.size - 1], b[..b.size - 1], viewer, leaver)
  }
}

proof fn same_people_are_awaited(a: Game, b: Game, viewer: Name, names: [Text]) {
  require a.looks_alike(b, viewer)
  claim names.filter(name => not a.has_order_from(name))
    == names.filter(name => not b.has_order_from(name))

  // The two tests agree on every name, so they keep the same ones.
  filter_same(names, name => not a.has_order_from(name), name => not b.has_order_from(name))
}
