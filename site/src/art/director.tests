import ../physics/aim { Aim }
import ../rules/perch { Perch }

fn just_landed(aim: Aim) -> Yard {
  var yard = Yard(Perch.apple.original_branches())
  yard.toss(aim)
  expect pace(yard) == 1.0 and shot_of_latest_toss(yard) == whole_garden
  while (yard.seconds_since_contact() else 0.0) < 0.4 { yard.tick() }
  yard
}

test "a catch is seen close up, in slow motion" {
  yard = just_landed(Aim { degrees: 45, power: 26, tumble: 8 })
  shot = shot_of_latest_toss(yard)
  expect pace(yard) == 0.4
  expect shot.size == close_up and distance(shot.center, point(490.0, 235.0)) < 50.0
}

test "a miss is hurried, and seen from afar" {
  var yard = just_landed(Aim { degrees: 80, power: 0, tumble: 0 })
  expect pace(yard) == 1.0 and shot_of_latest_toss(yard) == whole_garden
  while not yard.snakes[0].is_low() { yard.tick() }
  expect pace(yard) == 3.0
}
