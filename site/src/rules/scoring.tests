import ./perch { Perch }

// The apple tree's branches are worth 1, 2 and 3.
fn points_of(snakes: [(Holder, u8)]) -> List<Int> {
  resting = snakes.map(((holder, coils)) => Resting { holder, coils })
  scores(resting, Perch.apple.original_branches()).map(score => score.points())
}

expect points_of([]).is_empty()
expect points_of([(:branch(2), 2), (:branch(0), 0), (:lawn, 1)]) == [5, 1, 0]

test "a chain of snakes scores for the branch at its top, whichever was thrown first" {
  expect points_of([(:snake(2), 0), (:branch(1), 3), (:snake(1), 1)]) == [2, 5, 3]
}

test "a snake that lies on a fallen one scores nothing" {
  expect points_of([(:lawn, 0), (:snake(0), 1)]) == [0, 0]
}

test "snakes can't hold each other up" {
  expect points_of([(:snake(1), 1), (:snake(0), 1), (:snake(2), 0)]) == [0, 0, 0]
}
