import test_tabs { BrowserTab, becomes_true, css, wait }
import ./page_helpers {
  blank_tab, can_toss, color_of, is_snake, let_go, news, open_game, set_aim, shows_snake_near,
  side_up, sliders, toss,
}
import ./rules/perch { Perch }
import ./rules/plane { point }

with test_tabs

// Which points round the apple tree's branches have a snake on them.
fn snakes_seen(tab: BrowserTab) -> List<Bool> {
  wait(300ms)
  Perch.apple.original_branches().flat_map(branch => List.filled_by(64, i => {
    is_snake(color_of(tab, branch.center + point(F64(i % 8 * 5 - 20), F64(i / 8 * 5 - 25))))
  }))
}

test "a reload keeps the snakes, the scores, the turn, the news and the summary" {
  set_time_limit(180s)
  tab = open_game()
  toss(tab, 54, 58, 6)
  toss(tab, 42, 66, 8)
  toss(tab, 45, 26, 8)
  (screen, seen) = (tab.screen(), snakes_seen(tab))
  set_aim(tab, 20, 20, 20)
  tab.reload()
  expect tab.screen() == screen and can_toss(tab)
  expect snakes_seen(tab) == seen and seen.count(is_there => is_there) > 20
  expect tab.texts(css(".at-stake")) == ["+8 at stake", "+4 at stake"]
  expect side_up(tab) == "Berry" and sliders(tab) == "42 66 8"

  toss(tab, 45, 30, 0)
  expect sliders(tab) == "45 26 8"
  toss(tab, 55, 60, 5)
  toss(tab, 54, 58, 6)
  for _ in 0..3 {
    expect tab.is_visible("Round 1 is banked") and tab.texts(css(".banked")) == ["11", "9"]
    expect tab.texts(css(".points")) == ["Gold 11", "Berry 9"]
    tab.reload()
    wait(1s)
  }

  tab.click("Next round")
  for _ in 0..2 {
    expect tab.texts(css(".round")) == ["Round 2 of 3 · The Leaning Willow"]
    expect news(tab) == "Gold’s toss opens round 2." and side_up(tab) == "Gold"
    expect tab.texts(css(".banked")) == ["11", "9"] and sliders(tab) == "55 60 5"
    tab.reload()
  }
}

test "a toss comes to rest as it would have, however often its flight is reloaded" {
  tab = open_game()
  tab.click("Toss")
  for pause in [500ms, 0ms, 1500ms] {
    wait(pause)
    tab.reload()
    expect not can_toss(tab)
  }

  expect becomes_true(20s, () => can_toss(tab))
  expect news(tab) == "Gold’s snake scores 4: 1 for the branch, and 3 coils."
  expect tab.texts(css(".at-stake")) == ["+4 at stake"] and side_up(tab) == "Berry"
  expect tab.count(css(".thrown")) == 1 and shows_snake_near(tab, point(492.0, 243.0))
}

// The dots of the guide, where it crosses the sky between the thrower and the tree.
fn guide_seen(tab: BrowserTab) -> List<Bool> {
  wait(300ms)
  List.filled_by(4, x => 200.0 + F64(x) * 4.0).flat_map(x => {
    List.filled_by(70, y => color_of(tab, point(x, 180.0 + F64(y) * 3.0)).b == 255)
  })
}

test "Robin tosses once, with the aim that was shown, whenever the page is reloaded" {
  set_time_limit(120s)
  tab = open_game(mode: "Against Robin")
  toss(tab, 45, 26, 8)
  shown = guide_seen(tab)
  expect shown.has(true) and side_up(tab) == "Robin"

  // This is the same game in a browser of its own, where it's never reloaded.
  undisturbed = blank_tab(browser: "other")
  for key in tab.stored_keys(:local) { undisturbed.store(:local, key, tab.stored(:local, key)) }
  undisturbed.visit("/")

  for _ in 0..2 {
    tab.reload()
    expect guide_seen(tab) == shown
  }

  expect becomes_true(4s, () => news(tab) == "")
  tab.reload()
  expect becomes_true(20s, () => can_toss(tab) and can_toss(undisturbed))
  wait(4s)
  expect tab.count(css(".berry .thrown")) == 1 and news(tab).starts_with("Robin’s snake")
  expect tab.screen() == undisturbed.screen() and sliders(tab) == "45 26 8"
}

test "a final result is shown again, until Play again replaces the kept game" {
  set_time_limit(180s)
  tab = open_game(mode: "Solo")
  toss(tab, 45, 26, 8)
  for count in 2..=18 {
    let_go(tab, 15, 0, 0)

    // Each round's last toss is cut short by a reload, and still banked just once.
    if count % 6 == 0 { tab.reload() }
    expect becomes_true(20s, () => news(tab) != "")
    if count == 6 or count == 12 { tab.click("Next round") }
  }

  tab.reload()
  expect tab.is_visible("You scored 4")
  expect tab.texts(css(".points")) == ["You 4", "You 0", "You 0"]
  tab.click("Play again")
  tab.reload()
  expect tab.texts(css(".round")) == ["Round 1 of 3 · The Apple Tree"]
  expect tab.texts(css(".side-card h2")) == ["You"] and tab.count(css(".thrown")) == 0
  expect sliders(tab) == "45 26 8"
  tab.click("New game")
  expect tab.texts(css(".best")) == ["Your best is 4."]
}

test "New game replaces the kept game, even with a snake in the air" {
  tab = open_game()
  tab.click("Toss")
  tab.click("New game")
  tab.click("Solo")
  tab.reload()
  wait(1s)
  expect tab.texts(css(".side-card h2")) == ["You"]
    and can_toss(tab)
    and news(tab).starts_with("Drag")
}
