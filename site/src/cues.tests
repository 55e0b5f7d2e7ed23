import ./physics/aim { Aim }
import ./rules/perch { Perch }

fn heard(aim: Aim) -> List<Cue> {
  var yard = Yard(Perch.apple.original_branches()), listener = Listener(), cues = List<Cue>()
  yard.toss(aim)
  while not yard.is_at_rest() {
    yard.tick()
    if listener.next_cue(yard) is some(cue) { cues.push(cue) }
  }

  cues
}

expect heard(Aim { degrees: 45, power: 26, tumble: 8 }) == [:knock, :coil(1), :coil(2), :coil(3)]
expect heard(Aim { degrees: 80, power: 0, tumble: 0 }) == [:thud]
