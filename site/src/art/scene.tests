import test_tabs { BrowserTab, TestColor, wait }
import ../page_helpers { color_of, is_snake, open_game, toss }
import ../physics/rope { head }
import ../rules/plane { between }
import ../toss_helpers { take_turn }
import ./lettering
import ./tags { ends_of }

with test_tabs

const gold = TestColor { r: 255, g: 201, b: 40, a: 255 }
const berry = TestColor { r: 221, g: 47, b: 127, a: 255 }

// Makes the same five tosses on the page and in a Game, which says where to look on the page.
fn busy_tree() -> (BrowserTab, Game) {
  tab = open_game()
  var game = Game(false, 1)
  for (degrees, power, tumble) in [
    (54, 58, 6), (42, 66, 8), (45, 26, 8), (45, 30, 0), (55, 60, 5),
  ] {
    toss(tab, degrees, power, tumble)
    take_turn(edit game, Aim { degrees, power, tumble })
  }

  tab.resize(1000, 860, pixel_ratio: 2.0)
  wait(200ms)
  (tab, game)
}

test "in a busy tree, each tag has a line in its color to its own snake, and covers no head" {
  set_time_limit(120s)
  (tab, game) = busy_tree()
  figures = figures_of(game)
  lines = tags_of(game, 1.0).map(ends_of)
  expect lines.size == 5
  for i, (center, anchor) in lines {
    color = if i % 2 == 0 { gold } else { berry }
    for share in [0.6, 0.75, 0.9] {
      expect color_of(tab, between(center, anchor, share)) == color
    }

    nearest =
      figures.min_by(figure => figure.beads.map(bead => distance(bead, anchor)).min() else 0.0)
    expect nearest?.beads == figures[i].beads
  }

  // The fourth snake's head hangs under the 1.
  skull = figures[3].beads[head]
  expect distance(skull, point(473.0, 185.0)) < 1.0
  for x in [-1.0, 1.0] { expect is_snake(color_of(tab, skull + point(x, 4.0))) }
}

test "each branch shows its own worth" {
  set_time_limit(120s)
  (tab, _) = busy_tree()
  cream = TestColor { r: 255, g: 246, b: 223, a: 255 }
  signs = [point(524.6, 268.0), point(754.6, 323.0), point(624.6, 473.0)]
  expect signs.map(center => lettering.read(tab, center, (7, 7), cream)) == ["1", "2", "3"]
}

test "each tag shows its own snake's score" {
  set_time_limit(120s)
  (tab, game) = busy_tree()
  tags = tags_of(game, 1.0)
  read = List.filled_by(tags.size, i => {
    // The fifth tag is a short one.
    reach = (if i == 4 { 7 } else { 16 }, 6)
    lettering.read(tab, ends_of(tags[i]).0, reach, if i % 2 == 0 { gold } else { berry })
  })

  expect read == ["3+1", "3+1", "1+3", "1+1", "3"]
}
