// Steps and questions that the page's tests share.
import test_tabs { BrowserTab, TestColor, becomes_true, css, open_blank_tab, wait }
import ./checkpoint { Checkpoint }
import ./rules/plane { Point }

// Browsers already keep things under these, so the tests don't take them from the code.
pub const first_save_key = "snakes-over-the-rungs"
pub const kept_game_key = "snakes-over-the-rungs/game"

const usual_size = (1000, 860)

// With less motion asked for, the camera stays on the whole garden, so `color_of` can find things.
// Tabs with the same `browser` share what's saved.
pub fn blank_tab(
  browser: Str = "tab",
  has_touch_screen: Bool = false,
  size: (Int, Int) = usual_size,
) -> BrowserTab {
  tab = open_blank_tab(browser: browser)
  if has_touch_screen { tab.add_touch_screen() }
  tab.resize(size.0, size.1)
  tab.set_reduced_motion(true)
  tab.set_frame_rate(10)
  tab
}

// The page as it loads at an address, with whatever game its browser has kept.
pub fn open_page(address: Str = "/", browser: Str = "tab") -> BrowserTab {
  tab = blank_tab(browser: browser)
  tab.visit(address)
  wait(300ms)
  tab
}

// The page with a new game started.
pub fn open_game(
  mode: Str = "Two players",
  has_touch_screen: Bool = false,
  garden: Int = 1,
  size: (Int, Int) = usual_size,
) -> BrowserTab {
  tab = blank_tab(has_touch_screen: has_touch_screen, size: size)
  tab.visit("/")
  start_game(tab, mode, garden)
  tab
}

pub fn start_game(tab: BrowserTab, mode: Str, garden: Int) {
  tab.click("New game")
  tab.type("Garden", "{garden}")
  tab.click(mode)
  wait(300ms)
}

// Loads the page with this as its kept game.
pub fn restore(tab: BrowserTab, kept: Checkpoint) {
  tab.store(:local, kept_game_key, checkpoint.write(kept))
  tab.visit("/")
}

// The garden, the round and who is playing.
pub fn heading(tab: BrowserTab) -> Text {
  tab.texts(css(".garden, .round, .side-card h2")).join(" / ")
}

// The color that's drawn at a point of the garden. The canvas is 1000 pixels wide and tall enough
// for a pixel to be a unit, and its bottom left corner is at (-90, -45).
pub fn color_of(tab: BrowserTab, at: Point) -> TestColor {
  canvas = tab.bounding_box(css("canvas"))
  expect canvas.width == 1000.0 and canvas.height >= 650.0
  tab.color_at(css("canvas"), at.x + 90.0, canvas.height - 45.0 - at.y)
}

pub fn is_bark(color: TestColor) -> Bool { color.b < color.g < color.r < 155 }

pub fn is_snake(color: TestColor) -> Bool {
  color.g > color.r + 35 and color.g > color.b + 20 and color.r < 160
}

// Whether any of a snake's green is drawn within a few units of a point.
pub fn shows_snake_near(tab: BrowserTab, at: Point) -> Bool {
  [-4.0, 0.0, 4.0].any(x => [-4.0, 0.0, 4.0].any(y => is_snake(color_of(tab, at + Point { x, y }))))
}

pub fn shows_snake_in_hand(tab: BrowserTab) -> Bool {
  shows_snake_near(tab, Point { x: 40.0, y: 150.0 })
}

pub fn set_aim(tab: BrowserTab, arc: Int, power: Int, tumble: Int) {
  tab.type("Arc", "{arc}")
  tab.type("Power", "{power}")
  tab.type("Tumble", "{tumble}")
}

pub fn can_toss(tab: BrowserTab) -> Bool { tab.attribute(css(".toss"), "aria-disabled") == "false" }

// A miss can be over before another toss is allowed, so this waits for that first.
pub fn let_go(tab: BrowserTab, arc: Int, power: Int, tumble: Int) {
  expect becomes_true(750ms, () => can_toss(tab))
  set_aim(tab, arc, power, tumble)
  tab.click("Toss")
}

// Makes a toss, and waits for every snake to be still.
pub fn toss(tab: BrowserTab, arc: Int, power: Int, tumble: Int) {
  let_go(tab, arc, power, tumble)
  expect becomes_true(20s, () => news(tab) != "")
}

// Tosses snakes that fall short of every tree, and waits for each to be called.
pub fn miss(tab: BrowserTab, times: Int) {
  for _ in 0..times { toss(tab, 80, 0, 0) }
}

// This drag is 200 pixels long, at 37°. Less its slack, that's 71% of the full 260. The button is
// left down.
pub fn pull_back(tab: BrowserTab) {
  tab.point_at(css("canvas"), 500.0, 300.0)
  tab.pointer_down()
  tab.point_at(css("canvas"), 340.0, 420.0)
}

pub fn news(tab: BrowserTab) -> Text { tab.texts(css(".news")).join("") }

// The arc, the power and the tumble.
pub fn sliders(tab: BrowserTab) -> Text {
  "{tab.value("Arc")} {tab.value("Power")} {tab.value("Tumble")}"
}

// The same, as it's written beside the sliders.
pub fn readings(tab: BrowserTab) -> List<Text> { tab.texts(css(".reading")) }

// The points of each snake that has been scored this round, with all of Gold's first.
pub fn chips(tab: BrowserTab) -> List<Text> { tab.texts(css(".thrown")) }

pub fn side_up(tab: BrowserTab) -> Text { tab.texts(css(".up h2")).join("") }
