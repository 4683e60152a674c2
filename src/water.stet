// Moves a storm's water through the drains, a unit at a time.
//
// 1. A hill's water runs down its two mains, as evenly as their capacities allow.
// 2. A quay's water runs out to the river, as far as its outfall allows.
// 3. If more is left at a quay than its cover holds, it backs up the mains to any lighter cover,
//    the lightest first. There it tries that hill's other main, and so on until nothing moves.
// 4. A cover holds as many units as it weighs. With more than that it lifts, and the rest floods
//    its street.
import ./drains { Branch, Drains, Rain, Seat, TownSize, above, below }

// The water that couldn't get away from one manhole.
pub data Manhole { in_pipes: Int, on_street: Int }

pub fn Manhole.backed_up(self) -> Int { @in_pipes + @on_street }

pub fn Manhole.has_lifted(self) -> Bool { @on_street > 0 }

// Where one district's water ended up, and what its pipes carried.
pub data Outcome { hill: Manhole, quay: Manhole, mains: [Int; 2], outfall: Int }

pub fn Outcome.flooded(self) -> Int { @hill.on_street + @quay.on_street }

// Returns an outcome for each district.
pub fn run_storm(town: [Drains], rain: [Rain]) -> List<Outcome> {
  require 3 <= town.size <= 5 and rain.size == town.size

  var storm = Storm { town, rain, flows: List.filled(town.size, Flow {}) }

  // Every hill runs before any quay does, so it makes no difference which district goes first.
  while not storm.is_settled() {
    for hill in 0..town.size { storm.run_down(hill) }
    for quay in 0..town.size {
      storm.run_out(quay)
      storm.back_up(quay)
    }
  }

  List.filled_by(town.size, seat => storm.outcome(seat))
}

fn lift_cover(backed_up: Int, weight: Int) -> Manhole {
  Manhole { in_pipes: min(backed_up, weight), on_street: max(backed_up - weight, 0) }
}

// What one district's pipes have carried so far. Water that backs up a main comes off its count,
// and that main takes no more.
data Flow { mains: [Int; 2] = [0, 0], has_backed_up: [Bool; 2] = [false, false], outfall: Int = 0 }

type Storm { town: [Drains], rain: [Rain], flows: List<Flow> }

fn Storm.size(self) -> TownSize { @town.size }

fn Storm.hill_water(self, hill: Seat) -> Int {
  @rain[hill].hill - @flows[hill].mains[0] - @flows[hill].mains[1]
}

fn Storm.inflow(self, quay: Seat, branch: Branch) -> Int {
  @flows[above(quay, branch, @size())].mains[branch]
}

fn Storm.quay_water(self, quay: Seat) -> Int {
  @rain[quay].quay + @inflow(quay, 0) + @inflow(quay, 1) - @flows[quay].outfall
}

fn Storm.has_room(self, hill: Seat, branch: Branch) -> Bool {
  flow = @flows[hill]
  flow.mains[branch] < @town[hill].mains[branch] and not flow.has_backed_up[branch]
}

// The main that takes this hill's next unit: the emptier one, or else the west one.
fn Storm.way_down(self, hill: Seat) -> Branch? {
  if @hill_water(hill) <= 0 { return none }
  carried = @flows[hill].mains
  choose(@has_room(hill, 0), @has_room(hill, 1), carried[0] <= carried[1])
}

fn Storm.run_down(edit self, hill: Seat) {
  while @way_down(hill) is some(branch) { @flows[hill].mains[branch] += 1 }
}

fn Storm.can_run_out(self, quay: Seat) -> Bool {
  @quay_water(quay) > 0 and @flows[quay].outfall < @town[quay].outfall
}

fn Storm.run_out(edit self, quay: Seat) {
  while @can_run_out(quay) { @flows[quay].outfall += 1 }
}

fn Storm.cover_above(self, quay: Seat, branch: Branch) -> Int {
  @town[above(quay, branch, @size())].hill_cover
}

// A main can't give back more than came down it, so nothing backs up through a closed gate.
fn Storm.can_back_up(self, quay: Seat, branch: Branch) -> Bool {
  @inflow(quay, branch) > 0 and @cover_above(quay, branch) < @town[quay].quay_cover
}

// The main that this quay's next unit backs up: the one to the lighter cover, or else the fuller.
fn Storm.way_up(self, quay: Seat) -> Branch? {
  if @quay_water(quay) <= @town[quay].quay_cover { return none }
  (first, second) = (@cover_above(quay, 0), @cover_above(quay, 1))
  prefers_first = first < second or (first == second and @inflow(quay, 0) >= @inflow(quay, 1))
  choose(@can_back_up(quay, 0), @can_back_up(quay, 1), prefers_first)
}

fn Storm.back_up(edit self, quay: Seat) {
  while @way_up(quay) is some(branch) {
    hill = above(quay, branch, @size())
    @flows[hill].mains[branch] -= 1
    @flows[hill].has_backed_up[branch] = true
  }
}

table choose(is_first_open: Bool, is_second_open: Bool, prefers_first: Bool) -> Branch? {
  true  | true  | false => 1
  true  | _     | _     => 0
  false | true  | _     => 1
  false | false | _     => none
}

fn Storm.is_settled(self) -> Bool {
  every seat in 0..@size() {
    @way_down(seat) is none and not @can_run_out(seat) and @way_up(seat) is none
  }
}

fn Storm.outcome(self, seat: Seat) -> Outcome {
  Outcome {
    hill: lift_cover(@hill_water(seat), @town[seat].hill_cover),
    quay: lift_cover(@quay_water(seat), @town[seat].quay_cover),
    mains: @flows[seat].mains,
    outfall: @flows[seat].outfall,
  }
}
