// The trees that snakes are tossed at. Each branch bends toward the viewer, so it crosses the plane
// of play as a circle.
import json { Json }
import ./plane { Point, point }

pub type Worth = Int where 1 <= it <= 5

pub data Branch { center: Point, radius: F64, worth: Worth }
  where center.x.abs() <= 2000.0 and center.y.abs() <= 2000.0 and 3.0 <= radius <= 20.0

pub Branch is Json

pub table Perch | title: Str {
  apple         | "The Apple Tree"
  willow        | "The Leaning Willow"
  oak           | "The Old Oak"
}

pub Perch is Json

// Garden 1's. The branches that are harder to reach are worth more. They're thinner too, and take
// more coils.
pub fn Perch.original_branches(self) -> List<Branch> {
  match self {
    :apple => [
      branch(490.0, 235.0, 1),
      branch(720.0, 290.0, 2),
      branch(590.0, 440.0, 3),
    ]
    :willow => [
      branch(660.0, 225.0, 1),
      branch(480.0, 320.0, 2),
      branch(605.0, 375.0, 2),
      branch(745.0, 465.0, 4),
    ]
    :oak => [
      branch(470.0, 240.0, 1),
      branch(520.0, 410.0, 2),
      branch(630.0, 320.0, 3),
      branch(670.0, 485.0, 4),
      branch(785.0, 290.0, 5),
    ]
  }
}

fn branch(x: F64, y: F64, worth: Worth) -> Branch {
  Branch { center: point(x, y), radius: 6.0 - 0.4 * F64(worth), worth }
}
