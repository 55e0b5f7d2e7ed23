// The few strokes that everything is drawn with. They're in the garden's units, with y pointing up.
import browser
import math { tau }
import ../rules/plane { Point, point }
import ./camera { Frame }

pub type Pen = CanvasRenderingContext2D

pub fn look_through(pen: Pen, frame: Frame) {
  origin = frame.on_screen(point(0.0, 0.0))
  pen.transform(frame.pixels_per_unit, 0, 0, -frame.pixels_per_unit, origin.x, origin.y)
}

pub fn disc(pen: Pen, center: Point, radius: F64, color: Str) {
  oval(pen, center, point(radius, radius), color)
}

pub fn oval(pen: Pen, center: Point, radii: Point, color: Str, tilt: F64 = 0.0) {
  pen.fill_style = color
  pen.begin_path()
  pen.ellipse(center.x, center.y, radii.x, radii.y, tilt, 0, tau)
  pen.fill()
}

pub fn line(pen: Pen, points: [Point], width: F64, color: Str) {
  pen.begin_path()
  for at in points { pen.line_to(at.x, at.y) }
  stroke(pen, width, color)
}

pub fn polygon(pen: Pen, corners: [Point], color: Str) {
  pen.fill_style = color
  pen.begin_path()
  for at in corners { pen.line_to(at.x, at.y) }
  pen.fill()
}

// Strokes the path that has been traced.
pub fn stroke(pen: Pen, width: F64, color: Str, cap: CanvasLineCap = :round) {
  pen.line_width = width
  pen.stroke_style = color
  pen.line_cap = cap
  pen.line_join = :round
  pen.stroke()
}

pub fn write(pen: Pen, text: Str, center: Point, size: F64, color: Str) {
  pen.save()
  pen.translate(center.x, center.y)
  pen.scale(1, -1)
  pen.font = "bold {size}px ui-rounded, system-ui, sans-serif"
  pen.text_align = :center
  pen.fill_style = color
  pen.fill_text(text, 0, size * 0.36)
  pen.restore()
}
