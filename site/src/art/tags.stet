// A tag by each snake that scores, with its branch's worth and its coils. A line joins the two.
import browser
import math { tau }
import ../physics/aim { held_pose }
import ../physics/rope { head, radii }
import ../rules/perch { Branch }
import ../rules/plane { Point, between, heading, point, squared_distance }
import ../rules/scorecard { Side }
import ../rules/scoring { Score }
import ./brush { Pen }
import ./camera { whole_garden }
import ./snake_art { Figure, color_of }
import ./tree { sign_center, sign_radius }

const tag_size = point(46.0, 21.0)

// This has room for the tongue, whichever way it points.
const head_size = point(32.0, 32.0)

// The moves that a tag tries from under its snake, the shortest first.
const nudges = [point(0.0, 0.0)]
  + List.filled_by(72, i => heading(F64(i % 12 - 3) * tau / 12.0) * F64(i / 12 + 1) * 14.0)

data Patch { center: Point, size: Point }

fn Patch.overlaps(self, other: Patch) -> Bool {
  (@center.x - other.center.x).abs() < (@size.x + other.size.x) / 2.0
    and (@center.y - other.center.y).abs() < (@size.y + other.size.y) / 2.0
}

fn Patch.has(self, at: Point) -> Bool { @overlaps(Patch { center: at, size: point(0.0, 0.0) }) }

// Where a tag is, and where its line meets its snake.
data Place { patch: Patch, anchor: Point }

// A line that stops on its way to the middle of a patch doesn't cross it.
fn Place.line_crosses(self, patch: Patch) -> Bool {
  nearest = @nearest_on_line(patch.center)
  patch.has(nearest) and squared_distance(nearest, @anchor) > 1.0
}

fn Place.nearest_on_line(self, at: Point) -> Point {
  line = @anchor - @patch.center
  share = (at - @patch.center).dot(line) / line.length_squared()
  between(@patch.center, @anchor, share.clamp(0.0, 1.0))
}

pub type Tag { place: Place, text: Text, side: Side }

pub fn draw(pen: Pen, tags: [Tag], scale: F64) {
  for tag in tags { draw_line(pen, tag, scale) }
  for tag in tags { draw_tag(pen, tag, scale) }
}

// The next snake has a head too, in the thrower's hand.
fn heads_and_signs(figures: [Figure], branches: [Branch], scale: F64) -> List<Patch> {
  heads = figures.map(figure => figure.beads[head]) + [held_pose[head]]
  sign_size = point(2.0, 2.0) * sign_radius * scale
  heads.map(center => Patch { center, size: head_size })
    + branches.map(branch => Patch { center: sign_center(branch, scale), size: sign_size })
}

// They're clear when they're drawn at this scale, or any smaller one.
pub fn tags_for(figures: [Figure], scores: [Score], branches: [Branch], scale: F64) -> List<Tag> {
  // No tag covers a head, a sign or another tag.
  claim every i, tag in result {
    is_free(tag.place.patch, heads_and_signs(figures, branches, scale), result[..i])
  }

  kept_clear = heads_and_signs(figures, branches, scale)
  var tags = List<Tag>()
  for i, score in scores {
    if score.branch is none { continue }
    place = place_for(i, figures, kept_clear, tags, scale)
    text = if score.coils == 0 { "{score.worth}" } else { "{score.worth}+{score.coils}" }
    tags.push(Tag { place, text, side: figures[i].side })
  }

  tags
}

// Of the free places near the snake, this takes the one with the least flaw, and then the one
// that's nearest to just under it. If there are none, the tag rises until it's free.
fn place_for(
  snake: Size,
  figures: [Figure],
  kept_clear: [Patch],
  tags: [Tag],
  scale: F64,
) -> Place {
  claim is_free(result.patch, kept_clear, tags)

  beads = figures[snake].beads
  seen = beads_in_the_open(snake, figures)
  lowest = beads[seen.min_by(i => beads[i].y) else panic("no bead is seen")]
  wanted = point(lowest.x, max(lowest.y - 16.0 - 11.0 * scale, 0.0))
  var best: Place? = none, least = Flaw.covers_a_snake
  for nudge in nudges {
    patch = Patch { center: wanted + nudge * scale, size: tag_size * scale }
    if not is_free(patch, kept_clear, tags) or not is_in_picture(patch) { continue }
    place = joined(patch, beads, seen)
    flaw = worst_flaw(place, snake, figures, kept_clear, tags) else return place
    if best is none or Int(flaw) < Int(least) { (best, least) = (place, flaw) }
  }

  if best is some(place) { return place }
  var patch = Patch { center: wanted, size: tag_size * scale }
  while not is_free(patch, kept_clear, tags) { patch.center.y += 4.0 }
  joined(patch, beads, seen)
}

fn is_free(patch: Patch, kept_clear: [Patch], tags: [Tag]) -> Bool {
  kept_clear.all(other => not patch.overlaps(other))
    and tags.all(tag => not patch.overlaps(tag.place.patch))
}

fn is_in_picture(patch: Patch) -> Bool {
  Patch { center: whole_garden.center, size: whole_garden.size - patch.size }.has(patch.center)
}

// What can make a tag hard to read, from the least to the worst.
type Flaw = line_touches_a_snake | line_crosses_a_head_or_sign | hides_a_line | covers_a_snake

fn worst_flaw(
  place: Place,
  snake: Size,
  figures: [Figure],
  kept_clear: [Patch],
  tags: [Tag],
) -> Flaw? {
  // The margin leaves room for the line to be seen.
  wider = Patch { ..place.patch, size: place.patch.size + point(20.0, 20.0) }
  if figures.any(figure => figure.beads.any(bead => wider.has(bead))) { return :covers_a_snake }
  if tags.any(tag => tag.place.line_crosses(place.patch) or place.line_crosses(tag.place.patch)) {
    return :hides_a_line
  }

  if kept_clear.any(patch => place.line_crosses(patch)) { return :line_crosses_a_head_or_sign }

  if gap_to_others(snake, figures, bead => place.nearest_on_line(bead)) < 5.0 {
    :line_touches_a_snake
  } else {
    none
  }
}

// The beads that are least likely to be taken for another snake's, and aren't behind a rung.
fn beads_in_the_open(snake: Size, figures: [Figure]) -> List<Size> {
  Figure { beads, shaded, .. } = figures[snake]
  room = List.filled_by(beads.size, i => {
    if shaded.get(i) == true {
      0.0
    } else {
      min(gap_to_others(snake, figures, _ => beads[i]), 10.0)
    }
  })

  most = room.max()
  List<Size>.filled_by(beads.size, i => i).filter(i => room[i] == most)
}

// How near any other snake comes to a shape, given the shape's nearest point to a bead.
fn gap_to_others(snake: Size, figures: [Figure], nearest_to: fn(Point) -> Point) -> F64 {
  var least = F64.infinity()
  for other, figure in figures {
    if other == snake { continue }
    for bead in figure.beads { least = min(least, squared_distance(bead, nearest_to(bead))) }
  }

  least.sqrt()
}

// The line ends at the edge of the nearest bead that's `seen`.
fn joined(patch: Patch, beads: [Point], seen: [Size]) -> Place {
  nearest = seen.min_by(i => squared_distance(beads[i], patch.center)) else panic("no bead is seen")
  outward = (patch.center - beads[nearest]).normalize_or_zero()
  Place { patch, anchor: beads[nearest] + outward * radii[nearest] }
}

// It has a dark edge, since gold is faint against the sky.
fn draw_line(pen: Pen, tag: Tag, scale: F64) {
  ends = [tag.place.patch.center, tag.place.anchor]
  brush.line(pen, ends, 3.0 * scale, "#3a2a0080")
  brush.line(pen, ends, 2.0 * scale, color_of(tag.side))
}

fn draw_tag(pen: Pen, tag: Tag, scale: F64) {
  Tag { place, text, side } = tag
  center = place.patch.center
  half = point(if text.size == 1 { 3.0 } else { 12.0 }, 0.0) * scale
  brush.line(pen, [center - half, center + half], tag_size.y * scale, "#fffaec")
  brush.line(pen, [center - half, center + half], (tag_size.y - 3.0) * scale, color_of(side))
  brush.write(pen, text, center, 13.0 * scale, if side == :gold { "#3a2a00" } else { "#ffffff" })
}
