// The shape of a town's drains. Each district has a hill street and a quay street, with a manhole
// in each. Two mains run down from every hill, to the quays of the next two districts around the
// town, and every quay has an outfall to the river. So no district has a better place than another.

pub const min_districts = 3
pub const max_districts = 5

pub type TownSize = Int where min_districts <= it <= max_districts
pub type Seat = Int where 0 <= it < max_districts  // A district's position in the town.
pub type Branch = Int where 0 <= it <= 1           // One of a hill's two mains, from the west.
pub type Units = Int where 0 <= it <= 99           // Rain, a pipe's capacity or a cover's weight.

const district_names: [Str; max_districts] = ["Alder", "Birch", "Cedar", "Daisy", "Elder"]

pub fn district_name(seat: Seat) -> Str { district_names[seat] }

// One district's covers and pipes. Its mains are the two that leave its hill.
pub data Drains { hill_cover: Units, quay_cover: Units, mains: [Units; 2], outfall: Units }

// What falls on one district.
pub data Rain { hill: Units, quay: Units }

// The district whose quay this hill's main runs to.
pub fn below(hill: Seat, branch: Branch, size: TownSize) -> Seat {
  require hill < size
  claim result < size and result != hill

  ahead = hill + 1 + branch
  if ahead < size { ahead } else { ahead - size }
}

// The district whose hill has its main on this branch run to this quay.
pub fn above(quay: Seat, branch: Branch, size: TownSize) -> Seat {
  require quay < size
  claim result < size and below(result, branch, size) == quay

  behind = quay - 1 - branch
  if behind >= 0 { behind } else { behind + size }
}

expect [below(0, 0, 3), below(0, 1, 3), below(2, 0, 3), below(2, 1, 3)] == [1, 2, 0, 1]
expect [above(0, 0, 5), above(0, 1, 5), above(3, 0, 5), above(3, 1, 5)] == [4, 3, 2, 1]
