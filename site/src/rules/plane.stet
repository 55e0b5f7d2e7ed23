// The game is played in an upright plane. The lawn is at y = 0, y points up, and the thrower stands
// near x = 0.
import vectors { Vec2 }

// A position or a velocity.
pub type Point = Vec2<F64>

pub fn point(x: F64, y: F64) -> Point { Point { x, y } }

// The direction at `radians` counterclockwise from the x axis, with a length of 1.
pub fn heading(radians: F64) -> Point { point(radians.cos(), radians.sin()) }

pub fn squared_distance(a: Point, b: Point) -> F64 {
  (a.x - b.x) * (a.x - b.x) + (a.y - b.y) * (a.y - b.y)
}

pub fn distance(a: Point, b: Point) -> F64 { squared_distance(a, b).sqrt() }

// The point that lies `share` of the way from a to b.
pub fn between(a: Point, b: Point, share: F64) -> Point {
  point(a.x + (b.x - a.x) * share, a.y + (b.y - a.y) * share)
}

expect distance(point(1.0, 2.0), point(4.0, -2.0)) == 5.0
expect between(point(0.0, 8.0), point(4.0, 0.0), 0.25) == point(1.0, 6.0)
