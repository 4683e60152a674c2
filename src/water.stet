// Moves a storm's water through the drains, a unit at a time.
//
// 1. A hill's water runs down its two mains, as evenly as their capacities allow.
// 2. A quay's water runs out to the river, as far as its outfall allows.
// 3. If more is left at a quay than its cover holds, it backs up the mains to any lighter cover,
//    the lightest first. There it tries that hill's other main, and so on until nothing moves.
// 4. A cover holds as many units as it weighs. With more than that it lifts, and the rest floods
//    its street.
import ./drains { Branch, Drains, Rain, Seat, TownSize, above, below, max_districts, min_districts }

// The water that couldn't get away from one manhole.
pub data Manhole { in_pipes: Int, on_street: Int }

pub fn Manhole.backed_up(self) -> Int { @in_pipes + @on_street }

pub fn Manhole.has_lifted(self) -> Bool { @on_street > 0 }

// Where one district's water ended up, and what its pipes carried.
pub data Outcome {
  hill: Manhole,
  quay: Manhole,
  mains: [Int; 2],
  has_backed_up: [Bool; 2],
  outfall: Int,
}

pub fn Outcome.flooded(self) -> Int { @hill.on_street + @quay.on_street }

// Returns an outcome for each district.
pub fn run_storm(town: [Drains], rain: [Rain]) -> List<Outcome> {
  require min_districts <= town.size <= max_districts and rain.size == town.size
  claim terminates
  claim never panics
  claim result.size == town.size
  claim accounts_for(result, rain)
  claim every seat in 0..town.size { is_balanced(result, rain, seat) }
  claim every seat in 0..town.size { is_within_capacity(result[seat], town[seat]) }
  claim every seat in 0..town.size {
    obeys_weight(result[seat].hill, town[seat].hill_cover)
      and obeys_weight(result[seat].quay, town[seat].quay_cover)
  }

  claim every seat in 0..town.size { backs_up_behind_full_pipes(result, town, seat) }
  claim every seat in 0..town.size { spares_heavier_cover(result, town, seat) }
  claim every seat in 0..town.size { backs_up_to_lightest(result, town, seat) }

  var storm = Storm { town, rain, flows: List.filled(town.size, Flow {}) }

  while not storm.is_settled() {
    invariant storm.town == town and storm.rain == rain

    decreases moves_left(storm.flows)

    storm.run_round()
  }

  outcomes = storm.outcomes()
  proof balances_add_up(outcomes, rain)
  outcomes
}

// All the rain is in the pipes, on the streets or in the river.
pub spec fn accounts_for(outcomes: [Outcome], rain: [Rain]) -> Bool {
  rain.sum(fell => fell.hill + fell.quay)
    == outcomes.sum(it => it.hill.in_pipes + it.quay.in_pipes)
      + outcomes.sum(it => it.hill.on_street + it.quay.on_street)
      + outcomes.sum(it => it.outfall)
}

spec fn standing(manhole: Manhole) -> Int { manhole.in_pipes + manhole.on_street }

// Water moves only by the pipes: what reached each manhole either left by one or is still there.
pub spec fn is_balanced(outcomes: [Outcome], rain: [Rain], seat: Seat) -> Bool {
  here = outcomes[seat]
  inflow = outcomes[above(seat, 0, outcomes.size)].mains[0]
    + outcomes[above(seat, 1, outcomes.size)].mains[1]
  rain[seat].hill == here.mains[0] + here.mains[1] + standing(here.hill)
    and rain[seat].quay + inflow == here.outfall + standing(here.quay)
}

// Each main leaves one hill and reaches one quay, so the mains cancel out of the town's total.
proof fn balances_add_up(outcomes: [Outcome], rain: [Rain]) {
  require min_districts <= outcomes.size <= max_districts and rain.size == outcomes.size
  require every seat in 0..outcomes.size { is_balanced(outcomes, rain, seat) }
  claim accounts_for(outcomes, rain) by { cases outcomes.size }
  prove is_balanced(outcomes, rain, 0)
    and is_balanced(outcomes, rain, 1)
    and is_balanced(outcomes, rain, 2)
  prove if outcomes.size > 3 { is_balanced(outcomes, rain, 3) }
  prove if outcomes.size > 4 { is_balanced(outcomes, rain, 4) }
}

pub spec fn is_within_capacity(outcome: Outcome, drains: Drains) -> Bool {
  0 <= outcome.mains[0] <= drains.mains[0]
    and 0 <= outcome.mains[1] <= drains.mains[1]
    and 0 <= outcome.outfall <= drains.outfall
}

// A street floods exactly when the water backed up beneath its cover exceeds the cover's weight,
// and by just the excess.
pub spec fn obeys_weight(manhole: Manhole, weight: Int) -> Bool {
  0 <= manhole.in_pipes <= weight
    and manhole.on_street >= 0
    and (manhole.on_street > 0) == (standing(manhole) > weight)
    and (manhole.on_street == 0 or manhole.in_pipes == weight)
}

// Water stands at a quay only if its outfall is full. It stands on a hill only if each main is
// full, or has backed up from a quay that's filled to a heavier cover. So a hill never floods while
// it has a main with room that runs to a cover no heavier than its own.
pub spec fn backs_up_behind_full_pipes(outcomes: [Outcome], town: [Drains], seat: Seat) -> Bool {
  here = outcomes[seat]
  (standing(here.quay) == 0 or here.outfall == town[seat].outfall) and every branch in 0..2 {
    quay = below(seat, branch, town.size)
    standing(here.hill) == 0
      or here.mains[branch] == town[seat].mains[branch]
      or (here.has_backed_up[branch]
        and outcomes[quay].quay.in_pipes == town[quay].quay_cover
        and town[seat].hill_cover < town[quay].quay_cover)
  }
}

// A quay floods only when every hill above it with a lighter cover has had all its water back.
pub spec fn spares_heavier_cover(outcomes: [Outcome], town: [Drains], quay: Seat) -> Bool {
  every branch in 0..2 {
    hill = above(quay, branch, town.size)
    if outcomes[quay].quay.on_street > 0 and town[hill].hill_cover < town[quay].quay_cover {
      outcomes[hill].mains[branch] == 0
    }
  }
}

// A main backs up only from a quay that's filled to its cover, and only to a lighter cover. If the
// other hill above that quay has a lighter one still, it has had all its water back.
pub spec fn backs_up_to_lightest(outcomes: [Outcome], town: [Drains], quay: Seat) -> Bool {
  every branch in 0..2 {
    hill = above(quay, branch, town.size)
    other = above(quay, 1 - branch, town.size)
    if outcomes[hill].has_backed_up[branch] {
      outcomes[quay].quay.in_pipes == town[quay].quay_cover
        and town[hill].hill_cover < town[quay].quay_cover
        and (town[hill].hill_cover <= town[other].hill_cover
          or outcomes[other].mains[1 - branch] == 0)
    }
  }
}

fn lift_cover(backed_up: Int, weight: Int) -> Manhole {
  Manhole { in_pipes: min(backed_up, weight), on_street: max(backed_up - weight, 0) }
}

// What one district's pipes have carried so far. Water that backs up a main comes off its count,
// and that main takes no more.
data Flow { mains: [Int; 2] = [0, 0], has_backed_up: [Bool; 2] = [false, false], outfall: Int = 0 }

type Storm { town: [Drains], rain: [Rain], flows: List<Flow> }
  claim min_districts <= @town.size <= max_districts
  claim @rain.size == @town.size and @flows.size == @town.size
  claim every seat in 0..@town.size { is_possible(@town, @rain, @flows, seat) }
  claim every seat in 0..@town.size {
    has_waited_its_turn(@town, @rain, @flows, seat, 0)
      and has_waited_its_turn(@town, @rain, @flows, seat, 1)
  }

spec fn left_at_quay(rain: [Rain], flows: [Flow], quay: Seat) -> Int {
  rain[quay].quay
    + flows[above(quay, 0, flows.size)].mains[0]
    + flows[above(quay, 1, flows.size)].mains[1]
    - flows[quay].outfall
}

// No pipe is over its capacity, no manhole has given more than it got, and a main has backed up
// only from a quay that's filled to its cover, behind a full outfall.
spec fn is_possible(town: [Drains], rain: [Rain], flows: [Flow], seat: Seat) -> Bool {
  flow = flows[seat]
  left = left_at_quay(rain, flows, seat)
  has_backed_up = flows[above(seat, 0, town.size)].has_backed_up[0]
    or flows[above(seat, 1, town.size)].has_backed_up[1]
  is_brimming = flow.outfall == town[seat].outfall and left >= town[seat].quay_cover
  0 <= flow.mains[0] <= town[seat].mains[0]
    and 0 <= flow.mains[1] <= town[seat].mains[1]
    and 0 <= flow.outfall <= town[seat].outfall
    and flow.mains[0] + flow.mains[1] <= rain[seat].hill
    and left >= 0
    and (not has_backed_up or is_brimming)
}

// A main has backed up only to a lighter cover. If the other main is from a lighter one still, the
// quay is filled to its cover without that main's water, which will all go back.
spec fn has_waited_its_turn(
  town: [Drains],
  rain: [Rain],
  flows: [Flow],
  quay: Seat,
  branch: Branch,
) -> Bool {
  hill = above(quay, branch, town.size)
  other = above(quay, 1 - branch, town.size)
  without_other = left_at_quay(rain, flows, quay) - flows[other].mains[1 - branch]
  if flows[hill].has_backed_up[branch] {
    town[hill].hill_cover < town[quay].quay_cover
      and (town[hill].hill_cover <= town[other].hill_cover
        or without_other >= town[quay].quay_cover)
  }
}

// More than the number of moves that are still possible. A main fills and then empties, only once.
spec fn moves_left(flows: [Flow]) -> Int {
  flows.sum(flow => max(flow.moves_left(0) + flow.moves_left(1) + 99 - flow.outfall, 0))
}

spec fn Flow.moves_left(self, branch: Branch) -> Int {
  if @has_backed_up[branch] { @mains[branch] } else { 2 * 99 - @mains[branch] }
}

// Every hill runs before any quay does, so it makes no difference which district goes first.
fn Storm.run_round(edit self) {
  claim @town == old @town and @rain == old @rain
  claim (old self).is_settled() or moves_left(@flows) < moves_left(old @flows)

  for hill in 0..@town.size {
    invariant @town == old @town and @rain == old @rain
    invariant moves_left(@flows) < moves_left(old @flows)
      or (@flows == old @flows and every seat in 0..hill { (old self).way_down(seat) is none })

    @run_down(hill)
  }

  for quay in 0..@town.size {
    invariant @town == old @town and @rain == old @rain
    invariant moves_left(@flows) < moves_left(old @flows)
      or (@flows == old @flows and every seat in 0..quay { (old self).is_at_rest(seat) })

    @run_out(quay)
    @back_up(quay)
  }
}

fn Storm.size(self) -> TownSize { @town.size }

fn Storm.hill_water(self, hill: Seat) -> Int {
  @rain[hill].hill - @flows[hill].mains[0] - @flows[hill].mains[1]
}

fn Storm.inflow(self, quay: Seat, branch: Branch) -> Int {
  @flows[above(quay, branch, @size())].mains[branch]
}

fn Storm.quay_water(self, quay: Seat) -> Int {
  @rain[quay].quay + @inflow(quay, 0) + @inflow(quay, 1) - @flows[quay].outfall
}

fn Storm.has_room(self, hill: Seat, branch: Branch) -> Bool {
  flow = @flows[hill]
  flow.mains[branch] < @town[hill].mains[branch] and not flow.has_backed_up[branch]
}

// The main that takes this hill's next unit: the emptier one, or else the west one.
fn Storm.way_down(self, hill: Seat) -> Branch? {
  if @hill_water(hill) <= 0 { return none }
  carried = @flows[hill].mains
  choose(@has_room(hill, 0), @has_room(hill, 1), carried[0] <= carried[1])
}

fn Storm.run_down(edit self, hill: Seat) {
  claim moves_left(@flows) < moves_left(old @flows)
    or (@flows == old @flows and @way_down(hill) is none)

  while @way_down(hill) is some(branch) {
    decreases moves_left(@flows)

    @flows[hill].mains[branch] += 1
  }
}

fn Storm.can_run_out(self, quay: Seat) -> Bool {
  @quay_water(quay) > 0 and @flows[quay].outfall < @town[quay].outfall
}

fn Storm.run_out(edit self, quay: Seat) {
  claim moves_left(@flows) < moves_left(old @flows)
    or (@flows == old @flows and not @can_run_out(quay))

  while @can_run_out(quay) {
    decreases moves_left(@flows)

    @flows[quay].outfall += 1
  }
}

fn Storm.cover_above(self, quay: Seat, branch: Branch) -> Int {
  @town[above(quay, branch, @size())].hill_cover
}

// A main can't give back more than came down it, so nothing backs up through a closed gate.
fn Storm.can_back_up(self, quay: Seat, branch: Branch) -> Bool {
  @inflow(quay, branch) > 0 and @cover_above(quay, branch) < @town[quay].quay_cover
}

// The main that this quay's next unit backs up: the one to the lighter cover, or else the fuller.
fn Storm.way_up(self, quay: Seat) -> Branch? {
  if @can_run_out(quay) or @quay_water(quay) <= @town[quay].quay_cover { return none }
  (first, second) = (@cover_above(quay, 0), @cover_above(quay, 1))
  prefers_first = first < second or (first == second and @inflow(quay, 0) >= @inflow(quay, 1))
  choose(@can_back_up(quay, 0), @can_back_up(quay, 1), prefers_first)
}

fn Storm.back_up(edit self, quay: Seat) {
  claim moves_left(@flows) < moves_left(old @flows)
    or (@flows == old @flows and @way_up(quay) is none)

  while @way_up(quay) is some(branch) {
    decreases moves_left(@flows)

    hill = above(quay, branch, @size())
    @flows[hill].mains[branch] -= 1
    @flows[hill].has_backed_up[branch] = true
  }
}

table choose(is_first_open: Bool, is_second_open: Bool, prefers_first: Bool) -> Branch? {
  true  | true  | false => 1
  true  | _     | _     => 0
  false | true  | _     => 1
  false | false | _     => none
}

fn Storm.is_at_rest(self, seat: Seat) -> Bool {
  @way_down(seat) is none and not @can_run_out(seat) and @way_up(seat) is none
}

fn Storm.is_settled(self) -> Bool {
  every seat in 0..@size() { @is_at_rest(seat) }
}

fn Storm.outcomes(self) -> List<Outcome> {
  claim result.size == @town.size
  claim every seat in 0..@town.size { result[seat] == @outcome(seat) }
  claim if @is_settled() {
    every seat in 0..@town.size { backs_up_behind_full_pipes(result, @town, seat) }
  }

  List.filled_by(@town.size, seat => @outcome(seat))
}

fn Storm.outcome(self, seat: Seat) -> Outcome {
  Outcome {
    hill: lift_cover(@hill_water(seat), @town[seat].hill_cover),
    quay: lift_cover(@quay_water(seat), @town[seat].quay_cover),
    mains: @flows[seat].mains,
    has_backed_up: @flows[seat].has_backed_up,
    outfall: @flows[seat].outfall,
  }
}
