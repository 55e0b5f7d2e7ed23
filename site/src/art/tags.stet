// A tag under each snake that scores, with its branch's worth and its coils.
import browser
import ../plane { Point, point }
import ../scoring { Score }
import ./brush { Pen }
import ./snake_art { Figure, color_of }

const tag_size = point(46.0, 21.0)

pub fn draw(pen: Pen, figures: [Figure], scores: [Score]) {
  var taken = List<Point>()
  for i, score in scores {
    if score.branch is none { continue }
    lowest = figures[i].beads.min_by(bead => bead.y) else continue
    center = free_place(lowest - point(0.0, 28.0), taken)
    taken.push(center)
    draw_tag(pen, center, score, figures[i])
  }
}

// Moves a tag down until it's clear of the others.
fn free_place(wanted: Point, taken: [Point]) -> Point {
  var place = wanted
  while taken.any(other => overlap(place, other)) { place.y -= 4.0 }
  place
}

fn overlap(a: Point, b: Point) -> Bool {
  (a.x - b.x).abs() < tag_size.x and (a.y - b.y).abs() < tag_size.y
}

fn draw_tag(pen: Pen, center: Point, score: Score, figure: Figure) {
  half = point(if score.coils == 0 { 2.0 } else { 12.0 }, 0.0)
  brush.line(pen, [center - half, center + half], tag_size.y, color_of(figure.side))
  brush.line(pen, [center - half, center + half], tag_size.y - 5.0, "#fffaec")
  text = if score.coils == 0 { "{score.worth}" } else { "{score.worth}+{score.coils}" }
  brush.write(pen, text, center, 13.0, "#1f3d2a")
}

expect free_place(point(10.0, 100.0), [point(0.0, 100.0), point(20.0, 80.0)]) == point(10.0, 56.0)
expect free_place(point(60.0, 100.0), [point(0.0, 100.0)]) == point(60.0, 100.0)
