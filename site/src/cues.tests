import random
import ./physics/aim { Aim }
import ./physics/rope { center_of_mass, radii }
import ./rules/perch { Perch }
import ./rules/plane { distance }

fn heard_in(edit yard: Yard, aim: Aim) -> List<Cue> {
  var listener = Listener(), cues = List<Cue>()
  yard.toss(aim)
  while not yard.is_at_rest() {
    yard.tick()
    if listener.next_cue(yard) is some(cue) { cues.push(cue) }
  }

  cues
}

fn heard(aim: Aim) -> List<Cue> {
  var yard = Yard(Perch.apple.original_branches())
  heard_in(edit yard, aim)
}

expect heard(Aim { degrees: 45, power: 26, tumble: 8 }) == [:knock, :coil(1), :coil(2), :coil(3)]
expect heard(Aim { degrees: 80, power: 0, tumble: 0 }) == [:thud]

// This hits a branch, and slips off.
expect heard(Aim { degrees: 44, power: 58, tumble: -6 }) == [:knock]

test "a miss that only passes close to a hanging snake thuds, and doesn't knock" {
  var yard = Yard(Perch.apple.original_branches())
  _ = heard_in(edit yard, Aim { degrees: 50, power: 25, tumble: 5 })
  expect heard_in(edit yard, Aim { degrees: 51, power: 26, tumble: -14 }) == [:thud]
  expect yard.scores.map(score => score.points()) == [3, 0]
}

// Whether the latest snake is where it could make this sound, going by where things lie. It may
// have come away by a fifth of a link in the tick.
fn could_sound(yard: Yard, cue: Cue) -> Bool {
  earlier = yard.snakes[..yard.snakes.size - 1].filter(snake => snake.state != :fallen)
  any i, bead in yard.snakes[yard.snakes.size - 1].body.beads {
    reach = radii[i] + 1.0
    if cue == :thud {
      bead.y < reach
    } else {
      yard.branches.any(branch => distance(bead, branch.center) < reach + branch.radius)
        or earlier.any(snake => any j, other in snake.body.beads {
          distance(bead, other) < reach + radii[j]
        })
    }
  }
}

test "each toss makes one landing sound, for the first thing that it touches, at any frame rate" {
  set_time_limit(180s)
  var rng = random.new(5), landings = List<Cue>()
  for _ in 0..40 {
    var yard = Yard(Perch.apple.original_branches())
    _ = heard_in(edit yard, Aim { degrees: 45, power: 26, tumble: rng.between(-14, 8) })
    for _ in 0..5 {
      aim = Aim {
        degrees: rng.between(15, 60),
        power: rng.between(0, 45),
        tumble: rng.between(-24, 24),
      }

      yard.toss(aim)
      var listener = Listener(), landing: Cue? = none
      while not yard.is_at_rest() {
        yard.tick()
        if listener.next_cue(yard) is some(cue) and cue is :knock | :thud {
          expect landing is none and could_sound(yard, cue)
          landing = cue
        }

        // Until it's heard, nothing has turned it from its arc.
        if landing is none {
          center = center_of_mass(yard.snakes[yard.snakes.size - 1].body.beads)
          expect distance(center, aim.center_after(yard.seconds_since_toss())) < 1.0
        }
      }

      // This one hears nothing until the end, as if the whole toss were one frame.
      var late = Listener()
      expect late.next_cue(yard) == landing
      landings.push(landing else panic("it landed in silence"))
    }
  }

  expect landings.count(cue => cue == :knock) >= 40 and landings.count(cue => cue == :thud) >= 40
}
