// Who scores in a storm, and who wins the game.

// `flooded` is the units that have stood on a district's streets, in all the storms so far.
pub data Score { points: Int = 0, flooded: Int = 0 }

// `floods` is the units on each district's streets after one storm.
pub fn is_driest(floods: [Int], seat: Int) -> Bool {
  claim result == every flood in floods { floods[seat] <= flood }

  floods.min() == floods[seat]
}

pub fn after_storm(scores: [Score], floods: [Int]) -> List<Score> {
  require scores.size == floods.size
  claim result.size == scores.size

  // A district gains a point if none was drier, and otherwise gains nothing.
  claim every seat in 0..scores.size {
    is_beaten = any other in 0..floods.size { floods[other] < floods[seat] }
    result[seat].points == scores[seat].points + if is_beaten { 0 } else { 1 }
  }

  claim every seat in 0..scores.size { result[seat].flooded == scores[seat].flooded + floods[seat] }

  List.filled_by(scores.size, seat => Score {
    points: scores[seat].points + if is_driest(floods, seat) { 1 } else { 0 },
    flooded: scores[seat].flooded + floods[seat],
  })
}

// The most points win, and then the least flooding. Districts that are equal in both share the win.
pub fn is_winner(scores: [Score], seat: Int) -> Bool {
  claim result == every other in scores { not is_ahead(other, scores[seat]) }

  own = scores[seat]
  scores.all(other => (other.points, own.flooded) <= (own.points, other.flooded))
}

spec fn is_ahead(score: Score, other: Score) -> Bool {
  score.points > other.points or (score.points == other.points and score.flooded < other.flooded)
}
