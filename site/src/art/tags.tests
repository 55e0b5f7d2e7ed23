import ../physics/yard { Yard }
import ../rules/plane { distance }
import ./depth { nearer, poses_seen }

fn hanging_at(x: F64, side: Side) -> Figure {
  Figure { beads: [point(x + 9.0, 300.0), point(x, 127.0), point(x - 9.0, 200.0)], side }
}

test "each snake that scores has a tag below it, with its branch's worth and then its coils" {
  figures = [
    hanging_at(100.0, :gold),
    hanging_at(200.0, :berry),
    hanging_at(300.0, :gold),
    hanging_at(310.0, :berry),
  ]
  scores = [
    Score { holder: :lawn, branch: none, worth: 0, coils: 0 },
    Score { holder: :branch(3), branch: 3, worth: 4, coils: 2 },
    Score { holder: :branch(0), branch: 0, worth: 1, coils: 3 },
    Score { holder: :snake(2), branch: 0, worth: 1, coils: 0 },
  ]
  tags = tags_for(figures, scores, [], 1.0)
  expect tags.map(tag => (tag.text, tag.side)) == [("4+2", :berry), ("1+3", :gold), ("1", :berry)]
  expect tags[0].place.patch.center == point(200.0, 100.0)
  expect tags[0].place.anchor == point(200.0, 124.0)
  expect tags[1].place.patch.center == point(300.0, 100.0)

  // The last is in the way of the one before, so it goes 42 aside, at 30° below the level.
  expect distance(tags[2].place.patch.center, point(346.4, 79.0)) < 0.1
}

test "a tag with no room near its snake rises until it's clear" {
  crowd = Patch { center: point(300.0, 100.0), size: point(500.0, 500.0) }
  expect place_for(0, [hanging_at(300.0, :gold)], [crowd], [], 1.0).patch.center
    == point(300.0, 364.0)
}

// How far a point is outside a tag, which is drawn as a bar with round ends.
fn gap_to(tag: Tag, at: Point, scale: F64) -> F64 {
  offset = at - tag.place.patch.center
  point(max(offset.x.abs() - 12.0 * scale, 0.0), offset.y).length() - 10.5 * scale
}

// This is for a wide screen and for a phone, where tags and signs are larger.
pub fn expect_clear_tags(yard: Yard) {
  figures = poses_seen(yard.snakes, yard.branches).map(beads => Figure { beads, side: :gold })
  owners = List<Size>.filled_by(figures.size, i => i).filter(i => yard.scores[i].points() > 0)
  for scale in [1.0, 1.8] {
    tags = tags_for(figures, yard.scores, yard.branches, scale)
    expect tags.size == owners.size
    for i, tag in tags {
      (center, anchor) = (tag.place.patch.center, tag.place.anchor)
      expect -90.0 < center.x - 23.0 * scale and center.x + 23.0 * scale < 910.0
      expect -45.0 < center.y - 10.5 * scale and center.y + 10.5 * scale < 605.0
      expect figures.all(figure => gap_to(tag, figure.beads[head], scale) >= 16.0)
      for branch in yard.branches {
        sign = branch.center - nearer * 29.0 + point(7.0, 10.0 + 14.0 * scale)
        expect gap_to(tag, sign, scale) >= 14.0 * scale
      }

      for other in tags[..i] {
        apart = (other.place.patch.center - center) / scale
        expect apart.x.abs() > 45.0 or apart.y.abs() > 20.99
      }

      // Its line ends on its own snake, where no tag hides it.
      expect figures[owners[i]].beads.any(bead => distance(bead, anchor) < 5.6)
      expect tags.all(other => gap_to(other, anchor, scale) > 0.0)
    }
  }
}

// The center of a tag, and the other end of its line.
pub fn ends_of(tag: Tag) -> (Point, Point) { (tag.place.patch.center, tag.place.anchor) }
