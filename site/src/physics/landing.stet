// What the latest snake has itself touched since it was thrown. The sound of a landing goes by what
// it touched first, and the call of a miss by whether it has touched the lawn at all.
import ../rules/holders { Lifts }

// The snakes in the tree count as part of it.
pub table Landing | has_touched_lawn: Bool {
  not_yet         | false
  tree            | false
  tree_then_lawn  | true
  lawn            | true
}

// `lifts` are the snake's own, as a tick ends. If it met both in one tick, the lawn came first.
pub fn Landing.after(self, lifts: Lifts) -> Landing {
  is_on_lawn = lifts.lawn > 0.0
  match self {
    :not_yet if is_on_lawn => :lawn
    :not_yet if lifts.is_touching() => :tree
    :tree if is_on_lawn => :tree_then_lawn
    else => self
  }
}
