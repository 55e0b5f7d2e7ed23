// Which sounds a toss calls for, as it goes.
import ./physics/yard { Yard }
import ./rules/coils { complete_coils }

pub type Cue = whoosh | knock | thud | coil(Int) | gain | loss

// What has been heard of the latest snake so far.
pub type Listener { has_heard_landing: Bool = false, coils: Int = 0 }

pub fn Listener.new() -> Listener { Listener {} }

// Each coil is only heard once, though a swinging snake may make and unmake it many times.
pub fn Listener.next_cue(edit self, yard: Yard) -> Cue? {
  snake = try yard.snakes.last()
  if not @has_heard_landing and yard.landing != :not_yet {
    @has_heard_landing = true
    return if yard.landing == :lawn { :thud } else { :knock }
  }

  if complete_coils(snake.body.beads, yard.branches) > @coils {
    @coils += 1
    return :coil(@coils)
  }

  none
}
