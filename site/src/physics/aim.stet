// What the player chooses, and how a snake leaves the hand because of it.
import json { Json }
import math { tau }
import ../rules/body { bead_count, link_length }
import ../rules/plane { Point, heading, point }
import ./rope { Rope, center_of_mass, gravity }

pub type Degrees = Int where 15 <= it <= 80
pub type Power = Int where 0 <= it <= 100

// Twentieths of a turn each second. Above zero is backspin, as from an underarm swing.
pub type Tumble = Int where -24 <= it <= 24

pub data Aim { degrees: Degrees = 55, power: Power = 60, tumble: Tumble = 8 }
pub Aim is Json

// The snake hangs from the hand by its tail until it's thrown.
pub const hand = point(40.0, 232.0)

pub const held_pose =
  List.filled_by(bead_count, i => point(hand.x, hand.y - F64(bead_count - 1 - i) * link_length))

const held_center = center_of_mass(held_pose)

const least_speed = 500.0
const speed_per_power = 4.5

pub fn Aim.velocity(self) -> Point {
  heading(F64(@degrees).to_radians()) * (least_speed + speed_per_power * F64(@power))
}

pub fn Aim.turns_a_second(self) -> F64 { F64(@tumble) / 20.0 }

// In radians a second, counterclockwise.
pub fn Aim.spin(self) -> F64 { @turns_a_second() * tau }

pub fn Aim.launch(self) -> Rope {
  Rope(held_pose, at => @velocity() + (at - held_center).perpendicular() * @spin())
}

// Where the snake's center of mass will be, if it has hit nothing by then.
pub fn Aim.center_after(self, seconds: F64) -> Point {
  held_center + @velocity() * seconds - point(0.0, gravity * seconds * seconds / 2.0)
}

// The same for the whole snake, which its weights keep straight as it tumbles.
pub fn Aim.pose_after(self, seconds: F64) -> List<Point> {
  center = @center_after(seconds)
  turn = heading(@spin() * seconds)
  held_pose.map(at => center + (at - held_center).rotate(turn))
}
