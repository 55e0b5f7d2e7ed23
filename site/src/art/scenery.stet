// The sky, the hills, the fence and the lawn. The rounds go from a spring morning to an autumn
// dusk.
import browser
import ../rules/perch { Perch }
import ../rules/plane { Point, point }
import ./brush { Pen }
import ./camera { Frame }

table Light | zenith: Str | horizon: Str | sun_height: F64 | far_hills: Str | near_hills: Str
    | fence: Str | lawn: Str {
  morning   | "#8fcbe8" | "#fdf3da" | 500.0 | "#c3dcd6" | "#b3d3b4" | "#fffaf0" | "#b4d17a"
  afternoon | "#6fbcd6" | "#fbeab4" | 560.0 | "#c9d8b8" | "#c2cf92" | "#fff6dd" | "#c2cd6c"
  dusk      | "#8585c4" | "#ffcf9c" | 215.0 | "#dba7a0" | "#c0a085" | "#fbe3cb" | "#b3b067"
}

table light_at(perch: Perch) -> Light {
  :apple  => :morning
  :willow => :afternoon
  :oak    => :dusk
}

// The lawn runs back from the plane of play as far as this.
const fence_foot = 34.0

pub fn draw(pen: Pen, frame: Frame, perch: Perch, seconds: F64) {
  light = light_at(perch)
  draw_sky(pen, frame, light)
  for i in 0..7 { draw_cloud(pen, i, seconds) }
  draw_hills(pen, frame, 150.0, 0.0, light.far_hills)
  draw_hills(pen, frame, 95.0, 700.0, light.near_hills)
  draw_fence(pen, frame, light)
  draw_lawn(pen, frame, light)
}

fn draw_sky(pen: Pen, frame: Frame, light: Light) {
  sky = pen.create_linear_gradient(0, 110, 0, 760)
  sky.add_color_stop(0, light.horizon)
  sky.add_color_stop(1, light.zenith)
  pen.fill_style = sky
  pen.fill_rect(frame.corner.x, frame.corner.y, frame.size.x, frame.size.y)

  sun = point(300.0, light.sun_height)
  for radius in [92.0, 62.0] { brush.disc(pen, sun, radius, "#fff8dc30") }
  brush.disc(pen, sun, 36.0, "#fff9e0")
}

fn draw_cloud(pen: Pen, number: Int, seconds: F64) {
  height = 330.0 + F64(number * 173 % 460)
  x = (F64(number) * 410.0 + seconds * height / 130.0).floor_mod(2800.0) - 1000.0
  pen.begin_path()
  pen.round_rect(x - 75.0, height, 150, 24, 12)
  pen.round_rect(x - 48.0, height, 62, 54, 27)
  pen.round_rect(x - 2.0, height, 50, 40, 20)
  pen.fill_style = "#ffffff70"
  pen.fill()
}

// The multiples of `spacing` that are in the frame, and one more at each side.
fn across(frame: Frame, spacing: F64) -> List<F64> {
  first = (frame.corner.x / spacing).floor() - 1.0
  count = (frame.size.x / spacing).to_int_clamped(0, 1000) + 4
  List.filled_by(count, i => (first + F64(i)) * spacing)
}

fn draw_hills(pen: Pen, frame: Frame, height: F64, shift: F64, color: Str) {
  ridge = across(frame, 12.0).map(x => {
    point(x, height + 26.0 * ((x + shift) / 190.0).sin() + 11.0 * ((x + shift) / 83.0).cos())
  })

  feet = [point(frame.corner.x + frame.size.x, 0.0), point(frame.corner.x, 0.0)]
  brush.polygon(pen, ridge + feet, color)
}

fn draw_fence(pen: Pen, frame: Frame, light: Light) {
  pen.begin_path()
  for rail in [10.0, 32.0] { pen.rect(frame.corner.x, fence_foot + rail, frame.size.x, 4) }
  for x in across(frame, 18.0) { pen.round_rect(x, fence_foot - 6.0, 10, 56, 5) }
  pen.fill_style = light.fence
  pen.fill()
}

fn draw_lawn(pen: Pen, frame: Frame, light: Light) {
  pen.fill_style = light.lawn
  pen.fill_rect(frame.corner.x, fence_foot, frame.size.x, -200)
  for x in across(frame, 150.0) {
    stripe = [
      point(x, fence_foot),
      point(x + 75.0, fence_foot),
      point(x - 25.0, -50.0),
      point(x - 100.0, -50.0),
    ]
    brush.polygon(pen, stripe, "#ffffff1c")
  }

  for x in across(frame, 47.0) {
    draw_tuft(pen, point(x + 20.0 * x.sin(), -8.0 + 32.0 * (x * 1.7).sin()))
  }
}

fn draw_tuft(pen: Pen, root: Point) {
  blades = [
    root + point(-4.0, 5.0),
    root,
    root + point(0.5, 7.0),
    root + point(1.5, 0.0),
    root + point(5.0, 5.0),
  ]
  brush.line(pen, blades, 1.2, "#5d7d2c55")
}
