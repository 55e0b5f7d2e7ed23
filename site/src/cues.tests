import ./physics/aim { Aim }
import ./rules/perch { Perch }

fn heard_in(edit yard: Yard, aim: Aim) -> List<Cue> {
  var listener = Listener(), cues = List<Cue>()
  yard.toss(aim)
  while not yard.is_at_rest() {
    yard.tick()
    if listener.next_cue(yard) is some(cue) { cues.push(cue) }
  }

  cues
}

fn heard(aim: Aim) -> List<Cue> {
  var yard = Yard(Perch.apple.original_branches())
  heard_in(edit yard, aim)
}

expect heard(Aim { degrees: 45, power: 26, tumble: 8 }) == [:knock, :coil(1), :coil(2), :coil(3)]
expect heard(Aim { degrees: 80, power: 0, tumble: 0 }) == [:thud]

// This hits a branch, and slips off.
expect heard(Aim { degrees: 44, power: 58, tumble: -6 }) == [:knock]

test "a miss that only passes close to a hanging snake thuds, and doesn't knock" {
  var yard = Yard(Perch.apple.original_branches())
  _ = heard_in(edit yard, Aim { degrees: 50, power: 25, tumble: 5 })
  expect heard_in(edit yard, Aim { degrees: 51, power: 26, tumble: -14 }) == [:thud]
  expect yard.scores.map(score => score.points()) == [3, 0]
}
