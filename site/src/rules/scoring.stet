// What each snake is worth, once they're all at rest.
import json { Json }
import ./perch { Branch }

// What bears the most of a snake's weight. Branches and snakes go by their places in their lists.
pub type Holder = lawn | branch(Size) | snake(Size)
pub Holder is Json

pub data Resting { holder: Holder, coils: u8 }

// A snake that no branch supports has no `branch`, and both parts of its score are 0.
pub data Score { holder: Holder, branch: Size?, worth: u8, coils: u8 }
pub Score is Json

pub fn Score.points(self) -> Int {
  claim result == Int(@worth) + Int(@coils)

  Int(@worth) + @coils
}

pub fn scores(snakes: [Resting], branches: [Branch]) -> List<Score> {
  require snakes.all(snake => names_something(snake.holder, snakes.size, branches.size))

  claim terminates
  claim result.size == snakes.size

  // A snake scores for the branch that finally supports it, including through other snakes.
  claim every i, score in result {
    match snakes[i].holder {
      :lawn => score.branch is none
      :branch(branch) => score.branch == branch
      :snake(other) => score.branch == result[other].branch
    }
  }

  // It gets that branch's worth and its own coils, or else nothing.
  claim every i, score in result {
    score.holder == snakes[i].holder and match score.branch {
      some(branch) => score.worth == branches[branch].worth and score.coils == snakes[i].coils
      none => score.points() == 0
    }
  }

  // Points never come out of thin air: some snake really lies on each branch that's scored for.
  claim every score in result {
    if score.branch is some(branch) {
      any snake in snakes { snake.holder == :branch(branch) }
    }
  }

  supports = supporting_branches(snakes)
  List.filled_by(snakes.size, i => {
    holder = snakes[i].holder
    match supports[i] {
      some(branch) => Score {
        holder,
        branch,
        worth: u8(branches[branch].worth),
        coils: snakes[i].coils,
      }
      none => Score { holder, branch: none, worth: 0, coils: 0 }
    }
  })
}

fn names_something(holder: Holder, snake_count: Int, branch_count: Int) -> Bool {
  match holder {
    :lawn => true
    :branch(branch) => branch < branch_count
    :snake(other) => other < snake_count
  }
}

// Hands each branch down from snake to snake, until nothing changes.
fn supporting_branches(snakes: [Resting]) -> List<Size?> {
  var supports = List<Size?>.filled(snakes.size, none)
  loop {
    // A branch that has been handed down is never taken back, so each pass settles one more snake.
    invariant every i, support in supports {
      support is none or support == passed_down(snakes[i].holder, supports)
    }

    decreases supports.count(support => support is none)

    next = first_out_of_date(snakes, supports) else return supports
    supports[next] = passed_down(snakes[next].holder, supports)
  }
}

fn first_out_of_date(snakes: [Resting], supports: [Size?]) -> Size? {
  for i, snake in snakes {
    if supports[i] != passed_down(snake.holder, supports) { return i }
  }

  none
}

fn passed_down(holder: Holder, supports: [Size?]) -> Size? {
  match holder {
    :lawn => none
    :branch(branch) => branch
    :snake(other) => supports[other]
  }
}
