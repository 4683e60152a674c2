// The game's share of the proof in secrets/town.stet.
part of game

// Both are waiting for a storm, and they differ at most in other players' secrets.
pub spec fn Game.looks_alike(self, other: Game, viewer: Str) -> Bool {
  @keepers == other.keepers
    and @totals == other.totals
    and @storm == other.storm
    and @plans is some(plans)
    and other.plans is some(other_plans)
    and plans.look_alike(other_plans, @keepers, viewer)
}

// Whether these words name one of this player's orders.
pub spec fn Game.is_order(self, name: Str, verb: Str, target: Str) -> Bool {
  @keepers.find_where(it => it.is_person(name)) is some(seat)
    and orders.find(verb, target, seat, @keepers.size) is not none
}

// Whichever orders the stand-ins give, the viewer can't tell the games apart.
pub proof fn stand_ins_look_alike(
  before: (Game, Game),
  after: (Game, Game),
  viewer: Str,
  leaver: Str,
) {
  require before.0.looks_alike(before.1, viewer)
  require after.0.hands_over(before.0, leaver) and after.1.hands_over(before.1, leaver)

  claim after.0.looks_alike(after.1, viewer)
}

// Nor can they once someone has come back, even if that's the viewer.
pub proof fn returns_look_alike(before: (Game, Game), after: (Game, Game), viewer: Str, name: Str) {
  require before.0.looks_alike(before.1, viewer)
  require after.0.hands_back(before.0, name) and after.1.hands_back(before.1, name)

  claim after.0.looks_alike(after.1, viewer)
}
