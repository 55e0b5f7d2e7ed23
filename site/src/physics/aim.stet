// What the player chooses, and how a snake leaves the hand because of it.
import json { Json }
import math { tau }
import ../rules/body { bead_count, link_length }
import ../rules/plane { Point, heading, point }
import ./rope { Rope, center_of_mass, gravity }

pub const least_degrees = 15
pub const most_degrees = 80
pub type Degrees = Int where least_degrees <= it <= most_degrees

pub const most_power = 100
pub type Power = Int where 0 <= it <= most_power

// A tumble counts parts of a turn each second. Above zero is backspin, as from an underarm swing.
const parts_per_turn = 20.0
pub const most_tumble = 24
pub type Tumble = Int where -most_tumble <= it <= most_tumble

pub data Aim { degrees: Degrees = 55, power: Power = 60, tumble: Tumble = 8 }
pub Aim is Json

// The snake hangs from the hand by its tail until it's thrown.
pub const hand = point(40.0, 232.0)

pub const held_pose =
  List.filled_by(bead_count, i => point(hand.x, hand.y - F64(bead_count - 1 - i) * link_length))

const held_center = center_of_mass(held_pose)

const least_speed = 500.0
const speed_per_power = 4.5

// Whatever is beyond a limit stops at it.
pub fn Aim.nearest(degrees: Int, power: Int, tumble: Int) -> Aim {
  Aim {
    degrees: degrees.clamp(least_degrees, most_degrees),
    power: power.clamp(0, most_power),
    tumble: tumble.clamp(-most_tumble, most_tumble),
  }
}

pub fn Aim.nudged(self, degrees: Int = 0, power: Int = 0, tumble: Int = 0) -> Aim {
  Aim.nearest(@degrees + degrees, @power + power, @tumble + tumble)
}

pub fn Aim.velocity(self) -> Point {
  heading(F64(@degrees).to_radians()) * (least_speed + speed_per_power * F64(@power))
}

pub fn Aim.turns_a_second(self) -> F64 { F64(@tumble) / parts_per_turn }

// The same arc, with the tumble that's nearest to this many turns a second.
pub fn Aim.turning_at(self, turns_a_second: F64) -> Aim {
  Aim.nearest(@degrees, @power, (turns_a_second * parts_per_turn).round().to_int_clamped())
}

// In radians a second, counterclockwise.
pub fn Aim.spin(self) -> F64 { @turns_a_second() * tau }

pub fn Aim.launch(self) -> Rope {
  Rope(held_pose, at => @velocity() + (at - held_center).perpendicular() * @spin())
}

// Where the snake's center of mass will be, if it has hit nothing by then.
pub fn Aim.center_after(self, seconds: F64) -> Point {
  held_center + @velocity() * seconds - point(0.0, gravity * seconds * seconds / 2.0)
}

// The same for the whole snake, which its weights keep straight as it tumbles.
pub fn Aim.pose_after(self, seconds: F64) -> List<Point> {
  center = @center_after(seconds)
  turn = heading(@spin() * seconds)
  held_pose.map(at => center + (at - held_center).rotate(turn))
}
