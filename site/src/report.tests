const on_lawn = Score { holder: :lawn, branch: none, worth: 0, coils: 0 }

fn on_branch(worth: u8, coils: u8) -> Score {
  Score { holder: :branch(0), branch: 0, worth, coils }
}

expect of_toss(:solo, [:gold], [], [on_lawn], []) == "Your snake ends on the lawn."

expect of_toss(:solo, [:gold], [], [on_branch(2, 1)], [2])
  == "Your snake scores 3: 2 for the branch, and 1 coil."

test "each snake whose score has changed is named, counting only its own side's" {
  before = [on_branch(1, 3), on_branch(2, 0), on_branch(3, 0), on_branch(2, 2)]
  hanger = Score { ..on_branch(1, 0), holder: :snake(0) }
  after = [on_branch(1, 1), on_branch(2, 0), on_lawn, on_branch(2, 3), hanger]
  expect of_toss(:friends, [:berry, :gold, :berry, :gold, :berry], before, after, [])
    == "Berry’s snake hangs on another and scores 1: 1 for the branch, and no full coil. "
      + "Berry’s first snake drops from 4 to 2. Berry’s second snake is knocked down, and loses 3. "
      + "Gold’s second snake rises from 4 to 5."
}

test "of the other numbers that the latest snake is coiled on, the richest is named" {
  expect of_toss(:solo, [:gold], [], [on_branch(5, 4)], [1, 3, 5, 2])
    == "Your snake is coiled on the 3, but more of its weight hangs from the 5. "
      + "It scores 9: 5 for the branch, and 4 coils."
}

// The willow has two branches that are worth 2.
expect of_toss(:solo, [:gold], [], [on_branch(2, 2)], [2, 2])
  == "Your snake scores 4: 2 for the branch, and 2 coils."

expect of_toss(:solo, [:gold], [], [on_lawn], [1]) == "Your snake ends on the lawn."

expect of_game(:friends, Tally { gold: 7, berry: 9 }) == "Berry won, 9 to 7"
expect of_game(:friends, Tally { gold: 7, berry: 7 }) == "It’s a tie at 7 each"
expect of_game(:solo, Tally {}) == "You scored 0"
