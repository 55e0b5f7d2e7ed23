// Steps and questions that the page's tests share.
import test_tabs { BrowserTab, TestColor, becomes_true, css, open_blank_tab, wait }
import ./rules/plane { Point }

// With less motion asked for, the camera stays on the whole garden, so `color_of` can find things.
pub fn blank_tab(browser: Str = "tab") -> BrowserTab {
  tab = open_blank_tab(browser: browser)
  tab.resize(1000, 860)
  tab.set_reduced_motion(true)
  tab.set_frame_rate(10)
  tab
}

pub fn open_game(
  mode: Str = "Two players",
  has_touch_screen: Bool = false,
  garden: Int = 1,
) -> BrowserTab {
  tab = blank_tab()
  if has_touch_screen { tab.add_touch_screen() }
  tab.visit("/")
  start_game(tab, mode, garden)
  tab
}

pub fn start_game(tab: BrowserTab, mode: Str, garden: Int) {
  tab.click("New game")
  tab.type("Garden", "{garden}")
  tab.click(mode)
  wait(300ms)
}

// The garden, the round and who is playing.
pub fn heading(tab: BrowserTab) -> Text {
  tab.texts(css(".garden, .round, .side-card h2")).join(" / ")
}

// The color that's drawn at a point of the garden. The canvas is 1000 pixels wide and tall enough
// for a pixel to be a unit, and its bottom left corner is at (-90, -45).
pub fn color_of(tab: BrowserTab, at: Point) -> TestColor {
  canvas = tab.bounding_box(css("canvas"))
  expect canvas.width == 1000.0 and canvas.height >= 650.0
  tab.color_at(css("canvas"), at.x + 90.0, canvas.height - 45.0 - at.y)
}

pub fn is_bark(color: TestColor) -> Bool { color.b < color.g < color.r < 155 }

pub fn is_snake(color: TestColor) -> Bool {
  color.g > color.r + 35 and color.g > color.b + 20 and color.r < 160
}

// Whether any of a snake's green is drawn within a few units of a point.
pub fn shows_snake_near(tab: BrowserTab, at: Point) -> Bool {
  [-4.0, 0.0, 4.0].any(x => [-4.0, 0.0, 4.0].any(y => is_snake(color_of(tab, at + Point { x, y }))))
}

pub fn set_aim(tab: BrowserTab, arc: Int, power: Int, tumble: Int) {
  tab.type("Arc", "{arc}")
  tab.type("Power", "{power}")
  tab.type("Tumble", "{tumble}")
}

pub fn can_toss(tab: BrowserTab) -> Bool { tab.attribute(css(".toss"), "aria-disabled") == "false" }

// A miss can be over before another toss is allowed, so this waits for that first.
pub fn let_go(tab: BrowserTab, arc: Int, power: Int, tumble: Int) {
  expect becomes_true(750ms, () => can_toss(tab))
  set_aim(tab, arc, power, tumble)
  tab.click("Toss")
}

// Makes a toss, and waits for every snake to be still.
pub fn toss(tab: BrowserTab, arc: Int, power: Int, tumble: Int) {
  let_go(tab, arc, power, tumble)
  expect becomes_true(20s, () => news(tab) != "")
}

pub fn news(tab: BrowserTab) -> Text { tab.texts(css(".news")).join("") }

// The arc, the power and the tumble.
pub fn sliders(tab: BrowserTab) -> Text {
  "{tab.value("Arc")} {tab.value("Power")} {tab.value("Tumble")}"
}

pub fn miss(tab: BrowserTab, times: Int) {
  for _ in 0..times { toss(tab, 80, 0, 0) }
}
