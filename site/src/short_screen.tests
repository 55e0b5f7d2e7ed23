// Reading how a round or a game ended, on a screen that has little room for it.
import test_tabs { BoundingBox, BrowserTab, becomes_true, css, wait }
import ./checkpoint { Checkpoint }
import ./game { Game }
import ./gardens { Garden }
import ./mode { Mode }
import ./page_helpers { blank_tab, chips, news, open_game, restore, sliders, toss }
import ./toss_helpers { low_miss, take_turn }

with test_tabs

fn is_inside(part: BoundingBox, whole: BoundingBox) -> Bool {
  part.x >= whole.x - 0.5
    and part.y >= whole.y - 0.5
    and part.x + part.width <= whole.x + whole.width + 0.5
    and part.y + part.height <= whole.y + whole.height + 0.5
}

// Which of these are on the stage, and neither scrolled away nor partly or wholly under the
// summary.
fn in_sight(tab: BrowserTab, parts: [BoundingBox], is_in_summary: Bool) -> List<Bool> {
  frames = tab.bounding_boxes(css(".stage, .scoreboard"))
  covers = if is_in_summary or tab.count(css(".summary")) == 0 {
    []
  } else {
    tab.bounding_boxes(css(".summary"))
  }

  parts.map(part => {
    frames.all(frame => is_inside(part, frame)) and not covers.any(cover => cover.overlaps(part))
  })
}

fn is_in_sight(tab: BrowserTab, selector: Str) -> Bool {
  parts = tab.bounding_boxes(css(selector))
  not in_sight(tab, parts, selector.starts_with(".summary")).has(false)
}

fn has_garden_slid(tab: BrowserTab) -> Bool {
  tab.bounding_box(css("canvas")) != tab.bounding_box(css(".stage"))
}

test "the final result is in sight on a phone that's on its side" {
  set_time_limit(180s)
  tab = open_game(mode: "Solo", size: each((568, 320), (780, 280)))
  for count in 1..=18 {
    toss(tab, 15, 0, 0)
    if count == 6 or count == 12 { tab.click("Next round") }
  }

  wait(200ms)
  expect tab.texts(css(".summary :is(h2, button)")) == ["You scored 0", "Play again", "Next garden"]
  expect is_in_sight(tab, ".summary :is(h2, button)") and not has_garden_slid(tab)
}

test "the summary leaves the circles and the news in sight on a short, upright phone" {
  set_time_limit(120s)
  tab = open_game(mode: "Solo", size: (375, 553))
  toss(tab, 45, 26, 8)
  toss(tab, 80, 0, 0)
  for _ in 0..4 { toss(tab, 15, 0, 0) }
  wait(200ms)
  expect tab.texts(css(".summary :is(h2, button)")) == ["Round 1 is banked", "Next round"]
  expect news(tab) == "Your snake ends on the lawn."
  expect chips(tab) == ["4", "0", "0", "0", "0", "0"]
  expect is_in_sight(tab, ".summary :is(h2, button)") and is_in_sight(tab, ".thrown, .news")
}

// No real toss has been seen to need as many words.
const longest_news = "Berry’s snake is coiled on the 2, but more of its weight hangs from the 3. "
  + "It scores 5: 3 for the branch, and 2 coils."
  + " Berry’s second snake is knocked down, and loses 10.".repeat(5)

fn after_misses(mode: Mode, count: Int, garden: Garden = 1) -> Checkpoint {
  var game = Game(mode == :solo, garden)
  for _ in 0..count {
    game.start_next_round()
    take_turn(edit game, low_miss)
  }

  Checkpoint { mode, rivals_seed: 1, game, news: longest_news, tossed_aims: [low_miss; 2] }
}

// The first three are the smallest that have to work. The rest have both sides of each size at
// which the style sheets change.
const screens = [
  (568, 320), (780, 280), (375, 553), (568, 280), (320, 480), (667, 375), (512, 479), (512, 480),
  (511, 575), (512, 575), (320, 576), (600, 576), (1280, 720),
]

test "a summary opens with its heading and buttons in sight, and the garden where it was" {
  set_time_limit(240s)

  // A phone has larger buttons and words than a narrow window does.
  tab = blank_tab(has_touch_screen: each(false, true))
  mode = each(Mode.all)
  for count in [11, 17] {
    kept = Checkpoint { ..after_misses(mode, count), toss: low_miss }
    for (width, height) in screens[..3] {
      tab.resize(width, height)
      restore(tab, kept)
      wait(200ms)
      garden = tab.bounding_box(css("canvas"))
      expect becomes_true(1s, () => tab.count(css(".summary")) == 1)
      wait(100ms)
      expect is_in_sight(tab, ".summary :is(h2, button)")
      expect tab.bounding_box(css("canvas")) == garden and not has_garden_slid(tab)
    }

    for (width, height) in screens[3..] {
      tab.resize(width, height)
      expect is_in_sight(tab, ".summary :is(h2, button)") and not has_garden_slid(tab)
    }
  }
}

test "the final result's buttons fit, under the longest heading that a garden has" {
  tab = blank_tab()
  finished = after_misses(:solo, 18, garden: 100)
  restore(tab, Checkpoint { ..finished, news: "Your snake ends on the lawn." })
  for (width, height) in [(320, 560), (667, 375), (1000, 860)] {
    tab.resize(width, height)
    wait(200ms)
    (button, stage) = (tab.bounding_box("Next garden"), tab.bounding_box(css(".stage")))
    expect button.y + button.height <= stage.y + stage.height
    expect not tab.overflows_horizontally(css(".summary"))
  }
}

type Scroll = wheel | swipe | keys

fn scroll_down(tab: BrowserTab, by: Scroll) {
  (stage, board) = (tab.bounding_box(css(".stage")), tab.bounding_box(css(".scoreboard")))
  (x, y) = (board.width / 4.0, min(board.height, stage.height) - 20.0)
  match by {
    :wheel => tab.scroll_by(css(".scoreboard"), 0.0, 30.0)
    :swipe => {
      tab.finger_down(css(".scoreboard"), x, y)
      tab.finger_move(css(".scoreboard"), x, y - 45.0)
      tab.finger_up()
    }
    :keys => tab.press("down")
  }

  wait(100ms)
}

// Whether each line of the news, each circle and each line of any summary is in sight.
fn lines_in_sight(tab: BrowserTab) -> List<Bool> {
  all = tab.bounding_box(css(".news"))
  news_lines = List.filled_by(20, i => {
    BoundingBox { ..all, y: all.y + (all.height - 20.0) * F64(i) / 19.0, height: 20.0 }
  })

  board = in_sight(tab, news_lines + tab.bounding_boxes(css(".chips li")), false)
  if tab.count(css(".summary")) == 0 { return board }
  board + in_sight(tab, tab.bounding_boxes(css(".summary :is(h2, li, p, button)")), true)
}

test "all the news, the circles and the points can be reached by swipe, wheel and keys" {
  set_time_limit(240s)
  by = each(Scroll.all)
  (mode, count) = each((Mode.friends, 5), (:friends, 6), (:solo, 18), (:rival, 18))
  tab = blank_tab(has_touch_screen: by == :swipe)
  restore(tab, after_misses(mode, count))
  wait(200ms)
  for (width, height) in screens {
    // With room for everything, it's back at the top.
    tab.resize(width, 900)
    tab.resize(width, height)
    wait(100ms)
    if count >= 6 { expect is_in_sight(tab, ".summary :is(h2, button)") }
    var seen = lines_in_sight(tab)

    // A summary takes the focus by itself. Before that, the scoreboard comes just before Arc.
    if count < 6 and by == :keys { tab.press_in("Arc", "shift+tab") }
    for _ in 0..12 {
      if not seen.has(false) { break }
      scroll_down(tab, by)
      for i, is_seen in lines_in_sight(tab) { seen[i] = seen[i] or is_seen }
    }

    expect not seen.has(false) and not has_garden_slid(tab)
  }
}

test "where the scoreboard has room, a drag on it aims, and so do the keys after a summary" {
  tab = blank_tab(size: (568, 320))
  restore(tab, after_misses(:solo, 6))
  wait(200ms)
  tab.press("enter")
  wait(100ms)
  tab.press("up")
  expect sliders(tab) == "16 0 0"
  tab.point_at(css("canvas"), 200.0, 20.0)
  tab.pointer_down()
  tab.point_at(css("canvas"), 40.0, 140.0)
  expect sliders(tab) == "37 71 0"
}

test "a scoreboard that scrolls takes Up and Down only while it has the focus, and no other key" {
  tab = blank_tab(size: (780, 280))
  restore(tab, after_misses(:solo, 5))
  wait(200ms)
  tab.press_in("Toss", "up")
  expect sliders(tab) == "16 0 0"
  tab.press_in("Arc", "shift+tab")
  expect tab.is_focused(css(".scoreboard"))
  for key in ["down", "up", "up", "right"] { tab.press(key) }
  expect sliders(tab) == "16 1 0"
}
