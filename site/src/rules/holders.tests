const unknown: List<Holder> = [:lawn, :lawn, :lawn]

fn lifts(lawn: F64, branches: [F64], snakes: [F64]) -> Lifts { Lifts { lawn, branches, snakes } }

test "a snake across two branches belongs to the one that bears more" {
  expect lifts(0.0, [0.4, 0.0, 0.6], [0.0, 0.0, 0.0]).holder(0, unknown) == :branch(2)
}

test "brushing the grass doesn't count, but lying on it does" {
  expect lifts(0.1, [0.9], [0.0, 0.0, 0.0]).holder(0, unknown) == :branch(0)
  expect lifts(0.9, [0.1], [0.0, 0.0, 0.0]).holder(0, unknown) == :lawn
}

test "a snake is held by one that lifts it, and not by one that weighs it down" {
  expect lifts(0.0, [0.2], [0.0, -1.0, 1.8]).holder(0, unknown) == :snake(2)
}

test "the snake that would close a ring is held by its branch" {
  holders: List<Holder> = [:snake(1), :snake(2), :lawn]
  expect lifts(0.0, [3.0], [4.0, -6.0, 0.0]).holder(2, holders) == :branch(0)
}

test "a tie goes to the lawn, then to the earlier branch, and only then to a snake" {
  expect lifts(0.5, [0.5, 0.5], [0.0, 0.5, 0.0]).holder(0, unknown) == :lawn
  expect lifts(0.0, [0.5, 0.5], [0.0, 0.5, 0.0]).holder(0, unknown) == :branch(0)
  expect Lifts.zero(2, 3).holder(0, unknown) == :lawn
}
