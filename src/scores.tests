fn score(points: Int, flooded: Int) -> Score { Score { points, flooded } }

fn winners(scores: [Score]) -> List<Bool> {
  List.filled_by(scores.size, seat => is_winner(scores, seat))
}

test "the driest district scores, even if it flooded" {
  expect after_storm([score(1, 4), score(0, 9), score(0, 5)], [3, 2, 7])
    == [score(1, 7), score(1, 11), score(0, 12)]
}

test "districts that are equally dry both score" {
  expect after_storm([score(0, 0), score(0, 0), score(0, 0)], [0, 1, 0])
    == [score(1, 0), score(0, 1), score(1, 0)]
}

test "points decide the game, and then flooding" {
  expect winners([score(2, 5), score(3, 40), score(0, 1)]) == [false, true, false]
  expect winners([score(2, 9), score(2, 8), score(1, 1)]) == [false, true, false]
  expect winners([score(2, 8), score(2, 8), score(1, 1)]) == [true, true, false]
}

test "someone always wins" (results: [(u8, u8); 4]) {
  expect winners(results.map(((points, flooded)) => score(points, flooded))).has(true)
}
