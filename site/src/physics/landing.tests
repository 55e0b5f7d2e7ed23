const in_the_air = Lifts.zero(1, 1)
const on_lawn = Lifts { ..in_the_air, lawn: 1.0 }
const on_branch = Lifts { ..in_the_air, branches: [1.0] }
const under_snake = Lifts { ..in_the_air, snakes: [-1.0] }

fn after_ticks(ticks: [Lifts]) -> Landing {
  var landing = Landing.not_yet
  for lifts in ticks { landing = landing.after(lifts) }
  landing
}

expect after_ticks([in_the_air]) == :not_yet
expect after_ticks([under_snake, in_the_air]) == :tree
expect after_ticks([on_branch, on_lawn, on_branch]) == :tree_then_lawn
expect after_ticks([on_lawn, on_branch, in_the_air]) == :lawn
expect after_ticks([Lifts { ..on_branch, lawn: 1.0 }]) == :lawn
