// Reading how a round or a game ended, on a screen that has little room for it.
import test_tabs { BoundingBox, BrowserTab, css, wait }
import ./page_helpers { blank_tab, news, start_game, toss }

with test_tabs

fn game_on(width: Int, height: Int, mode: Str) -> BrowserTab {
  tab = blank_tab()
  tab.resize(width, height)
  tab.visit("/")
  start_game(tab, mode, 1)
  tab
}

fn is_inside(part: BoundingBox, whole: BoundingBox) -> Bool {
  part.x >= whole.x - 0.5
    and part.y >= whole.y - 0.5
    and part.x + part.width <= whole.x + whole.width + 0.5
    and part.y + part.height <= whole.y + whole.height + 0.5
}

// Which of these are on the stage, and neither scrolled away nor partly or wholly under the
// summary.
fn in_sight(tab: BrowserTab, parts: [BoundingBox], is_in_summary: Bool) -> List<Bool> {
  frames = tab.bounding_boxes(css(".stage, .scoreboard"))
  covers = if is_in_summary or tab.count(css(".summary")) == 0 {
    []
  } else {
    tab.bounding_boxes(css(".summary"))
  }

  parts.map(part => {
    frames.all(frame => is_inside(part, frame)) and not covers.any(cover => cover.overlaps(part))
  })
}

fn is_in_sight(tab: BrowserTab, selector: Str) -> Bool {
  parts = tab.bounding_boxes(css(selector))
  not in_sight(tab, parts, selector.starts_with(".summary")).has(false)
}

fn has_garden_slid(tab: BrowserTab) -> Bool {
  tab.bounding_box(css("canvas")) != tab.bounding_box(css(".stage"))
}

test "the final result is in sight on a phone that's on its side" {
  set_time_limit(180s)
  (width, height) = each((568, 320), (780, 280))
  tab = game_on(width, height, "Solo")
  for count in 1..=18 {
    toss(tab, 15, 0, 0)
    if count == 6 or count == 12 { tab.click("Next round") }
  }

  wait(200ms)
  expect tab.texts(css(".summary :is(h2, button)")) == ["You scored 0", "Play again", "Next garden"]
  expect is_in_sight(tab, ".summary :is(h2, button)") and not has_garden_slid(tab)
}

test "the summary leaves the circles and the news in sight on a short, upright phone" {
  set_time_limit(120s)
  tab = game_on(375, 553, "Solo")
  toss(tab, 45, 26, 8)
  toss(tab, 80, 0, 0)
  for _ in 0..4 { toss(tab, 15, 0, 0) }
  wait(200ms)
  expect tab.texts(css(".summary :is(h2, button)")) == ["Round 1 is banked", "Next round"]
  expect news(tab) == "Your snake ends on the lawn."
  expect tab.texts(css(".thrown")) == ["4", "0", "0", "0", "0", "0"]
  expect is_in_sight(tab, ".summary :is(h2, button)") and is_in_sight(tab, ".thrown, .news")
}
