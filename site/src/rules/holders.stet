// Finding what holds each snake up. Touching isn't enough, since a snake may hang from one branch
// and brush another, so this goes by the weight that each thing bears.
import ./scoring { Holder }

// How much the lawn, each branch and each snake has lifted one snake lately.
pub data Lifts { lawn: F64, branches: List<F64>, snakes: List<F64> }

pub fn Lifts.zero(branch_count: Size, snake_count: Size) -> Lifts {
  Lifts {
    lawn: 0.0,
    branches: List.filled(branch_count, 0.0),
    snakes: List.filled(snake_count, 0.0),
  }
}

pub fn Lifts.is_touching(self) -> Bool {
  @lawn != 0.0 or @branches.any(lift => lift != 0.0) or @snakes.any(lift => lift != 0.0)
}

// Whatever lifts the snake the most, leaving out the snakes that are `passed_over`.
fn Lifts.holder(self, passed_over: [Size]) -> Holder {
  // Nothing lifts it more than its holder does. These say `not` so as to hold of a NaN too.
  claim not (@lawn > @given_by(result))
  claim every lift in @branches { not (lift > @given_by(result)) }
  claim every i, lift in @snakes { not (lift > @given_by(result)) or passed_over.has(i) }

  // A snake that the lawn bears as much as anything else does can't score.
  claim result == :lawn or @given_by(result) > @lawn

  var holder = Holder.lawn, most = @lawn
  for i, lift in @branches {
    invariant every seen in 0..i { not (@branches[seen] > most) }

    if lift > most { (holder, most) = (:branch(i), lift) }
  }

  for i, lift in @snakes {
    invariant identical(most, @given_by(holder)) and (holder == :lawn or most > @lawn)

    if lift > most and not passed_over.has(i) { (holder, most) = (:snake(i), lift) }
  }

  holder
}

spec fn Lifts.given_by(self, holder: Holder) -> F64 {
  match holder {
    :lawn => @lawn
    :branch(i) => @branches.get(i) else 0.0
    :snake(i) => @snakes.get(i) else 0.0
  }
}

// What holds each snake, given those that are `known`. That's whatever lifts it the most, unless
// snakes make a ring, in which each lifts the next the most. A ring can't hold itself up.
pub fn holders_of(lifts: [Lifts], known: [Holder?]) -> List<Holder> {
  require known.size == lifts.size
  claim result.size == lifts.size
  claim every i, holder in known { holder is none or holder == result[i] }
  claim if adrift(greatest_lifters(lifts, known)).is_empty() {
    result == greatest_lifters(lifts, known)
  }

  // Each pass gives one snake that's adrift a holder that isn't.
  var holders = greatest_lifters(lifts, known)
  for _ in lifts {
    loose = adrift(holders)
    next = loose
        .filter(i => known[i] is none)
        .max_by(i => lifts[i].rank(is_in_ring(i, holders), loose))
      else break
    holders[next] = lifts[next].holder(loose)
  }

  holders
}

fn greatest_lifters(lifts: [Lifts], known: [Holder?]) -> List<Holder> {
  List.filled_by(lifts.size, i => known[i] else lifts[i].holder([]))
}

// A ring is broken at the snake that a branch lifts most, or else at the one that's lifted most by
// anything that isn't `loose`. Failing that, it's borne by a snake that seems to hang from it, so
// that one gets a new holder first.
fn Lifts.rank(self, is_in_ring: Bool, loose: [Size]) -> (Int, F64) {
  by_branch = @branches.max() else 0.0
  if is_in_ring and by_branch > 0.0 { return (2, by_branch) }
  var firm = max(@lawn, by_branch)
  for i, lift in @snakes {
    if not loose.has(i) { firm = max(firm, lift) }
  }

  (if is_in_ring and firm > 0.0 { 1 } else { 0 }, firm)
}

// The snakes that are in a ring or hang from one, in the order thrown.
fn adrift(holders: [Holder]) -> List<Size> {
  List<Size>
    .filled_by(holders.size, i => i)
    .filter(i => chain_above(i, holders).size == holders.size)
}

fn is_in_ring(snake: Size, holders: [Holder]) -> Bool { chain_above(snake, holders).has(snake) }

// The snake that holds this one, the one that holds that, and so on. Round a ring that would go on
// for ever, so it stops when it has as many as there are snakes.
fn chain_above(snake: Size, holders: [Holder]) -> List<Size> {
  var chain = List<Size>(), at = snake
  for _ in holders {
    :snake(next) = holders[at] else break
    chain.push(next)
    at = next
  }

  chain
}
