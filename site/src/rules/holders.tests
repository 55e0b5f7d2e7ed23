fn lifts(lawn: F64, branches: [F64], snakes: [F64]) -> Lifts { Lifts { lawn, branches, snakes } }

test "a snake across two branches belongs to the one that bears more" {
  expect lifts(0.0, [0.4, 0.0, 0.6], [0.0, 0.0, 0.0]).holder([]) == :branch(2)
}

test "brushing the grass doesn't count, but lying on it does" {
  expect lifts(0.1, [0.9], [0.0, 0.0, 0.0]).holder([]) == :branch(0)
  expect lifts(0.9, [0.1], [0.0, 0.0, 0.0]).holder([]) == :lawn
}

test "a snake is held by one that lifts it, and not by one that weighs it down" {
  expect lifts(0.0, [0.2], [0.0, -1.0, 1.8]).holder([]) == :snake(2)
}

test "a tie goes to the lawn, then to the earlier branch, and only then to a snake" {
  expect lifts(0.5, [0.5, 0.5], [0.0, 0.5, 0.0]).holder([]) == :lawn
  expect lifts(0.0, [0.5, 0.5], [0.0, 0.5, 0.0]).holder([]) == :branch(0)
  expect Lifts.zero(2, 3).holder([]) == :lawn
}

// Each of the first three snakes gets 4 from the next, and the fourth has no part in the ring.
fn ring(by_branch: [F64]) -> List<Lifts> {
  List.filled_by(4, i => {
    var own = lifts(0.0, [by_branch[i]], [0.0; 4])
    if i < 3 {
      (own.snakes[(i + 1) % 3], own.snakes[(i + 2) % 3]) = (4.0, -4.0)
    }

    own
  })
}

fn holders(all: [Lifts]) -> List<Holder> { holders_of(all, List<Holder?>.filled(all.size, none)) }

test "a ring is broken at the snake that a branch lifts most, and on a tie at the earliest" {
  expect holders(ring([0.0, 0.0, 3.0, 1.0])) == [:snake(1), :snake(2), :branch(0), :branch(0)]
  expect holders(ring([1.0, 3.0, 2.0, 1.0])) == [:snake(1), :branch(0), :snake(0), :branch(0)]
  expect holders(ring([1.0, 2.0, 2.0, 1.0])) == [:snake(1), :branch(0), :snake(0), :branch(0)]
}

test "a ring that no branch lifts is held by whatever else lifts it most" {
  var all = ring([0.0, 0.0, 0.0, 5.0])
  all[1].snakes[3] = 2.0
  expect holders(all) == [:snake(1), :snake(3), :snake(0), :branch(0)]
  all[2].lawn = 3.0
  expect holders(all) == [:snake(1), :snake(2), :lawn, :branch(0)]
}

test "a snake that a ring lifts most is held by its branch, if it's all that bears the ring" {
  var all = ring([0.0, 0.0, 0.0, 3.0])
  (all[3].snakes[0], all[1].snakes[3]) = (4.0, 2.0)
  expect holders(all) == [:snake(1), :snake(3), :snake(0), :branch(0)]
}
