import test_tabs { BrowserTab, becomes_true, wait }
import ./page_helpers {
  can_toss, color_of, let_go, news, open_game, readings, set_aim, side_up, sliders, toss,
}
import ./rules/plane { point }

with test_tabs

test "a checkpoint keeps what each side tossed, and a new round forgets only the trails" {
  (thrown, untried) = (Aim { degrees: 20 }, Aim { degrees: 70 })
  var both = Aims()
  both.set(:berry, thrown)
  both.note_toss(:berry)
  both.set(:berry, untried)
  restored = Aims.restored(both.tossed(), both.trails())
  expect restored.of(:berry) == SideAim { next: thrown, tossed: thrown, trail: thrown }
  expect restored.of(:gold) == SideAim {}

  both.clear_trails()
  expect both.of(:berry) == SideAim { next: untried, tossed: thrown, trail: none }
}

test "each side keeps its own aim" {
  tab = open_game()
  toss(tab, 80, 0, 0)
  expect readings(tab) == ["45°", "26%", "↺ 144°/s"]
  toss(tab, 79, 1, 1)
  expect readings(tab) == ["80°", "0%", "none"]
}

test "an aim that's set while a snake is moving is the next side's, and leaves that snake alone" {
  set_time_limit(120s)
  tab = open_game()
  let_go(tab, 45, 26, 8)
  wait(1s)
  tab.type("Arc", "55")
  tab.type("Power", "66")
  expect news(tab) == ""
  expect becomes_true(20s, () => can_toss(tab))
  expect news(tab) == "Gold’s snake scores 4: 1 for the branch, and 3 coils."
  expect side_up(tab) == "Berry" and sliders(tab) == "55 66 8"
  tab.click("Toss")
  expect becomes_true(20s, () => news(tab) != "")
  expect news(tab) == "Berry’s snake scores 6: 3 for the branch, and 3 coils."
}

// At 30° and a speed of 500, an arc tops out at (214.6, 165.5).
fn darkest_at_top_of_arc(tab: BrowserTab) -> Int {
  List.filled_by(9, i => color_of(tab, point(210.0 + F64(i), 165.5)).r).min() else 0
}

test "a player sees the trail of their own last toss, and not the other's" {
  tab = open_game()
  toss(tab, 30, 0, 0)
  set_aim(tab, 80, 100, 0)
  wait(200ms)
  without_trail = darkest_at_top_of_arc(tab)
  toss(tab, 80, 0, 0)
  set_aim(tab, 80, 100, 0)
  wait(200ms)
  expect darkest_at_top_of_arc(tab) < without_trail - 30
}
