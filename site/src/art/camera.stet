// Which part of the garden is on the screen.
import ../rules/plane { Point, between, point }

// A rectangle of the garden that has to be seen whole.
pub data Shot { center: Point, size: Point }

pub const whole_garden = Shot { center: point(410.0, 280.0), size: point(1000.0, 650.0) }

// The lowest that the screen reaches. Any spare height goes to the sky.
const lawn_depth = 45.0

// Closes most of the gap to `target` in half a second, however often it's called.
pub fn Shot.eased_toward(self, target: Shot, seconds: F64) -> Shot {
  share = 1.0 - (-4.0 * seconds).exp()
  Shot { center: between(@center, target.center, share), size: between(@size, target.size, share) }
}

// A shot fitted to a screen. `corner` is the point of the garden at the screen's bottom left.
pub data Frame { corner: Point, size: Point, pixels_per_unit: F64 }

pub fn Shot.fitted_to(self, screen: Point) -> Frame {
  pixels_per_unit = min(screen.x / @size.x, screen.y / @size.y)
  size = screen / pixels_per_unit
  corner = @center - size / 2.0
  Frame { corner: point(corner.x, max(corner.y, -lawn_depth)), size, pixels_per_unit }
}

// How much to enlarge a sign or a tag, so that it can still be read on a small screen.
pub fn Frame.label_scale(self) -> F64 { (0.75 / @pixels_per_unit).clamp(1.0, 1.8) }

// In pixels from the screen's top left.
pub fn Frame.on_screen(self, at: Point) -> Point {
  point(at.x - @corner.x, @corner.y + @size.y - at.y) * @pixels_per_unit
}

test "the whole garden is seen, with the lawn at the bottom, on a screen of any shape" {
  screen = each(point(1000.0, 650.0), point(2400.0, 650.0), point(390.0, 700.0))
  frame = whole_garden.fitted_to(screen)
  for corner in [point(-89.0, -44.0), point(909.0, 604.0)] {
    seen = frame.on_screen(corner)
    expect 0.0 < seen.x < screen.x and 0.0 < seen.y < screen.y
  }

  expect frame.on_screen(point(0.0, -lawn_depth)).y.is_near(screen.y, 0.001)
}
