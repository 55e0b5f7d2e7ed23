// Aiming by a drag, as with a slingshot. Its slope sets the arc, and its length the power.
import ./physics/aim { Aim, most_power }
import ./rules/plane { Point }

// A drag shorter than this many pixels is a click, or has been taken back.
const slack = 16.0

// `reach` is how many pixels give full power. Someone who drags toward the tree means the same as
// someone who pulls away from it, so the drag's direction doesn't matter.
pub fn pulled(aim: Aim, drag: Point, reach: F64) -> Aim? {
  if drag.length() < slack { return none }
  degrees = drag.y.abs().atan2(drag.x.abs()).to_degrees().round().to_int_clamped()
  power = ((drag.length() - slack) / reach * F64(most_power)).round().to_int_clamped()
  Aim.nearest(degrees, power, aim.tumble)
}
