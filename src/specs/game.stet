// The terms that a game's claims are written in. None of this is built into the program.
part of game

pub spec fn Game.stand_ins(self) -> Int { @keepers.count(keeper => keeper is :stand_in(_)) }

pub spec fn Game.has_order_from(self, name: Str) -> Bool {
  @plans is some(plans)
    and @keepers.find_where(it => it.is_person(name)) is some(seat)
    and plans.has_order_from(seat)
}

// Each district has the keeper that it had, or has passed between a person and their own stand-in.
pub spec fn Game.keeps_districts(self, before: Game) -> Bool {
  @keepers.size == before.keepers.size and every seat, was in before.keepers {
    @keepers[seat] == was
      or (was is :person(name) and @keepers[seat] == :stand_in(name))
      or (was is :stand_in(name) and @keepers[seat] == :person(name))
  }
}

// This district has a new keeper. No score or other district has changed, and no storm has been
// forecast or has broken.
spec fn Game.passes_district(self, before: Game, seat: Int, keeper: Keeper) -> Bool {
  @storm == before.storm
    and @totals == before.totals
    and (@plans is none) == (before.plans is none)
    and @keepers.size == before.keepers.size
    and every at, was in before.keepers {
      @keepers[at] == if at == seat { keeper } else { was }
    }
}

// The person's district has gone to their stand-in, with an order for any coming storm. If the
// person had given one, it stands.
pub spec fn Game.hands_over(self, before: Game, name: Str) -> Bool {
  before.keepers.find_where(it => it.is_person(name)) is some(seat)
    and @passes_district(before, seat, :stand_in(name))
    and if @plans is some(plans) and before.plans is some(was) { plans.fills_in(was, seat) }
}

// The person has the district that their stand-in had, without any order that the stand-in gave.
pub spec fn Game.hands_back(self, before: Game, name: Str) -> Bool {
  before.keepers.find_where(it => it.stands_in_for(name)) is some(seat)
    and @passes_district(before, seat, :person(name))
    and if @plans is some(plans) and before.plans is some(was) { plans.withdraws(was, seat) }
}

// A person who drops and is back before the storm breaks finds the game just as they left it, with
// the same forecast, and their own order or none. Nothing calls this.
pub fn dropping_costs_nothing(edit game: Game, name: Str) -> Bool {
  require not game.has_stand_in_for(name)
  claim result

  before = copy game
  game.hand_to_stand_in(name)
  game.hand_back(name)
  game == before
}
