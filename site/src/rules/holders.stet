// Finding what holds each snake up. Touching isn't enough, since a snake may hang from one branch
// and brush another, so this goes by the weight that each thing bears.
import ./scoring { Holder }

// How much the lawn, each branch and each snake has lifted one snake lately.
pub data Lifts { lawn: F64, branches: List<F64>, snakes: List<F64> }

pub fn Lifts.zero(branch_count: Size, snake_count: Size) -> Lifts {
  Lifts {
    lawn: 0.0,
    branches: List.filled(branch_count, 0.0),
    snakes: List.filled(snake_count, 0.0),
  }
}

pub fn Lifts.is_touching(self) -> Bool {
  @lawn != 0.0 or @branches.any(lift => lift != 0.0) or @snakes.any(lift => lift != 0.0)
}

// Whatever lifts snake number `own` the most. `holders` has those that are known so far. In a tight
// tangle, three snakes could each lift the next, so one that itself hangs from `own` is passed
// over.
pub fn Lifts.holder(self, own: Size, holders: [Holder]) -> Holder {
  var holder = Holder.lawn, most = @lawn
  for i, lift in @branches {
    if lift > most { (holder, most) = (:branch(i), lift) }
  }

  for i, lift in @snakes {
    if lift > most and not hangs_from(i, own, holders) { (holder, most) = (:snake(i), lift) }
  }

  holder
}

fn hangs_from(lower: Size, upper: Size, holders: [Holder]) -> Bool {
  var at = lower
  for _ in 0..holders.size {
    if at == upper { return true }
    :snake(next) = holders[at] else return false
    at = next
  }

  false
}
