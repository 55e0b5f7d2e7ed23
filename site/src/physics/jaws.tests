import ./aim { Aim }
import ./snake { State }

test "a bite lasts only if neither snake has fallen" {
  (biter, prey) = (each(State.asleep, State.fallen), each(State.asleep, State.fallen))
  plain = Snake.thrown(Aim {}, [])
  var snakes = [
    Snake { ..plain, state: biter, bite: BeadId { snake: 1, bead: 9 } },
    Snake { ..plain, state: prey },
  ]
  drop_the_fallen(edit snakes)
  expect (snakes[0].bite is not none) == (biter == :asleep and prey == :asleep)
}
