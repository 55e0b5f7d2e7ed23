// Puts what has happened into words.
import ./mode { Mode }
import ./rules/perch { Worth }
import ./rules/scorecard { Side, Tally }
import ./rules/scoring { Score }

const ordinals: List<Text> = ["first", "second", "third", "fourth", "fifth", "sixth"]

// What the latest snake scored, and what it did to the others. `before` has their scores before it,
// and `coiled_on` has the numbers on the branches that it's coiled on.
pub fn of_toss(
  mode: Mode,
  throwers: [Side],
  before: [Score],
  after: [Score],
  coiled_on: [Worth],
) -> Text {
  require after.size == throwers.size, before.size + 1 == after.size, after.size <= ordinals.size

  latest = before.size
  var sentences: List<Text> = [
    "{mode.possessive_of(throwers[latest])} snake {outcome(after[latest], coiled_on)}.",
  ]
  for i, earlier in before {
    change = change_of(earlier, after[i]) else continue
    ordinal = ordinals[throwers[..i].count(side => side == throwers[i])]
    sentences.push("{mode.possessive_of(throwers[i])} {ordinal} snake {change}.")
  }

  sentences.join(" ")
}

fn outcome(score: Score, coiled_on: [Worth]) -> Text {
  if score.branch is none { return "ends on the lawn" }
  coils = if score.coils == 0 {
    "no full coil"
  } else {
    Int(score.coils).with_noun("coil", "coils")
  }

  scores = "scores {score.points()}: {score.worth} for the branch, and {coils}"
  if coiled_on.filter(worth => worth != score.worth).max() is some(other) {
    return "is coiled on the {other}, but more of its weight hangs from the {score.worth}. It {scores}"
  }

  if score.holder is :snake(_) { "hangs on another and {scores}" } else { scores }
}

fn change_of(before: Score, after: Score) -> Text? {
  (was, now) = (before.points(), after.points())
  if now == was { return none }
  if after.branch is none { return "is knocked down, and loses {was}" }
  "{if now < was { "drops" } else { "rises" }} from {was} to {now}"
}

pub fn of_game(mode: Mode, totals: Tally) -> Text {
  if mode == :solo { return "You scored {totals.gold}" }
  winner = totals.leader() else return "It’s a tie at {totals.gold} each"
  "{mode.name_of(winner)} won, {totals.of(winner)} to {totals.of(winner.other())}"
}
