// Finding what holds each snake up. Touching isn't enough, since a snake may hang from one branch
// and brush another, so this goes by the weight that each thing bears.
import ./scoring { Holder }

// How much the lawn, each branch and each snake has lifted one snake lately.
pub data Lifts { lawn: F64, branches: List<F64>, snakes: List<F64> }

pub fn Lifts.zero(branch_count: Size, snake_count: Size) -> Lifts {
  Lifts {
    lawn: 0.0,
    branches: List.filled(branch_count, 0.0),
    snakes: List.filled(snake_count, 0.0),
  }
}

pub fn Lifts.is_touching(self) -> Bool {
  @lawn != 0.0 or @branches.any(lift => lift != 0.0) or @snakes.any(lift => lift != 0.0)
}

// Whatever lifts snake number `own` the most. `holders` has those that are known so far. In a tight
// tangle, three snakes could each lift the next, so one that itself hangs from `own` is passed
// over.
pub fn Lifts.holder(self, own: Size, holders: [Holder]) -> Holder {
  // Nothing lifts it more than its holder does. These say `not` so as to hold of a NaN too.
  claim not (@lawn > @given_by(result))
  claim every lift in @branches { not (lift > @given_by(result)) }
  claim every i, lift in @snakes {
    not (lift > @given_by(result)) or hangs_from(i, own, holders)
  }

  // A snake that the lawn bears as much as anything else does can't score.
  claim result == :lawn or @given_by(result) > @lawn

  var holder = Holder.lawn, most = @lawn
  for i, lift in @branches {
    invariant every seen in 0..i { not (@branches[seen] > most) }

    if lift > most { (holder, most) = (:branch(i), lift) }
  }

  for i, lift in @snakes {
    invariant identical(most, @given_by(holder)) and (holder == :lawn or most > @lawn)

    if lift > most and not hangs_from(i, own, holders) { (holder, most) = (:snake(i), lift) }
  }

  holder
}

spec fn Lifts.given_by(self, holder: Holder) -> F64 {
  match holder {
    :lawn => @lawn
    :branch(i) => @branches.get(i) else 0.0
    :snake(i) => @snakes.get(i) else 0.0
  }
}

fn hangs_from(lower: Size, upper: Size, holders: [Holder]) -> Bool {
  var at = lower
  for _ in 0..holders.size {
    if at == upper { return true }
    :snake(next) = holders[at] else return false
    at = next
  }

  false
}
