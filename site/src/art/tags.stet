// A tag under each snake that scores, with its branch's worth and its coils.
import browser
import ../rules/plane { Point, point }
import ../rules/scorecard { Side }
import ../rules/scoring { Score }
import ./brush { Pen }
import ./snake_art { Figure, color_of }

const tag_size = point(46.0, 21.0)

data Tag { center: Point, text: Text, side: Side }

pub fn draw(pen: Pen, figures: [Figure], scores: [Score], scale: F64) {
  for tag in tags_for(figures, scores, scale) { draw_tag(pen, tag, scale) }
}

fn tags_for(figures: [Figure], scores: [Score], scale: F64) -> List<Tag> {
  var tags = List<Tag>()
  for i, score in scores {
    if score.branch is none { continue }
    lowest = figures[i].beads.min_by(bead => bead.y) else continue
    wanted = point(lowest.x, max(lowest.y - 16.0 - 11.0 * scale, 0.0))
    center = free_place(wanted, tags.map(tag => tag.center), tag_size * scale)
    text = if score.coils == 0 { "{score.worth}" } else { "{score.worth}+{score.coils}" }
    tags.push(Tag { center, text, side: figures[i].side })
  }

  tags
}

// Moves a tag down until it's clear of the others.
fn free_place(wanted: Point, taken: [Point], size: Point) -> Point {
  var place = wanted
  while taken.any(
    other => (place.x - other.x).abs() < size.x and (place.y - other.y).abs() < size.y
  ) {
    place.y -= 4.0
  }

  place
}

fn draw_tag(pen: Pen, tag: Tag, scale: F64) {
  Tag { center, text, side } = tag
  half = point(if text.size == 1 { 3.0 } else { 12.0 }, 0.0) * scale
  brush.line(pen, [center - half, center + half], tag_size.y * scale, "#fffaec")
  brush.line(pen, [center - half, center + half], (tag_size.y - 3.0) * scale, color_of(side))
  brush.write(pen, text, center, 13.0 * scale, if side == :gold { "#3a2a00" } else { "#ffffff" })
}

expect free_place(point(10.0, 100.0), [point(0.0, 100.0), point(20.0, 80.0)], tag_size)
  == point(10.0, 56.0)

expect free_place(point(60.0, 100.0), [point(0.0, 100.0)], tag_size) == point(60.0, 100.0)
