import test_tabs { css, wait }
import ./page_helpers { open_game, toss }

with test_tabs

test "the page fits a small phone either way up, a tablet and a desktop" {
  tab = open_game()
  toss(tab, 55, 66, 8)
  for (width, height) in [(320, 560), (667, 375), (768, 1024), (1920, 1080)] {
    tab.resize(width, height)
    wait(200ms)
    for part in ["html", ".game > header", ".cards", ".controls"] {
      expect not tab.overflows_horizontally(css(part))
    }

    button = tab.bounding_box("Toss")
    expect button.y + button.height <= F64(height)
  }
}
