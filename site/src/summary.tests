import test_tabs { becomes_true, css, role }
import ./page_helpers {
  can_toss, color_of, heading, is_bark, miss, news, open_game, open_page, side_up, sliders, toss,
}
import ./rules/plane { point }

with test_tabs

test "a whole game banks each round, moves to each perch, and names the winner" {
  set_time_limit(180s)
  tab = open_game()
  miss(tab, 4)
  toss(tab, 45, 26, 8)
  expect tab.count(css(".summary")) == 0
  toss(tab, 55, 66, 8)
  expect tab.is_visible("Round 1 is banked") and not can_toss(tab)
  expect tab.texts(css(".banked")) == ["4", "6"] and tab.count(css(".at-stake")) == 0

  tab.press("enter")
  expect news(tab) == "Berry’s toss opens round 2." and tab.count(css(".thrown")) == 0
  expect tab.texts(css(".round")) == ["Round 2 of 3 · The Leaning Willow"]
  miss(tab, 6)
  expect is_bark(color_of(tab, point(480.0, 320.0)))
  tab.click("Next round")
  miss(tab, 6)
  expect tab.is_visible("Berry won, 6 to 4")
  expect tab.texts(css(".points.gold")) == ["Gold 4", "Gold 0", "Gold 0"]
  expect tab.texts(css(".points.berry")) == ["Berry 6", "Berry 0", "Berry 0"]

  tab.click("Play again")
  expect tab.texts(css(".banked")) == ["0", "0"] and can_toss(tab)
  expect tab.texts(css(".round")) == ["Round 1 of 3 · The Apple Tree"]
}

test "after garden 100, Play again stays there, and Next garden goes on to garden 1" {
  set_time_limit(240s)
  tab = open_game(mode: "Solo", garden: 100)
  for round in 1..=3 {
    miss(tab, 6)
    expect tab.is_visible("Next garden") == (round == 3)
    if round < 3 { tab.click("Next round") }
  }

  expect tab.is_visible("You scored 0")
  twin = open_page()
  twin.click("Play again")
  for _ in 0..2 {
    expect heading(twin) == "Garden 100 / Round 1 of 3 · The Apple Tree / You"
    twin.reload()
  }

  tab.click("Next garden")
  for _ in 0..2 {
    expect heading(tab) == "Garden 1 / Round 1 of 3 · The Apple Tree / You"
    expect tab.address() == "/?garden=1" and can_toss(tab)
    tab.reload()
  }
}

test "level sides swap and tie, each tree is described, and Next garden keeps the players" {
  set_time_limit(180s)
  tab = open_game(garden: 41)
  for (picture, next_news) in [
    ("The Apple Tree, with branches worth 1, 2, 3", some("Berry’s toss opens round 2.")),
    ("The Leaning Willow, with branches worth 1, 2, 2, 4", some("Gold’s toss opens round 3.")),
    ("The Old Oak, with branches worth 1, 2, 3, 4, 5", none),
  ] {
    expect tab.name_of(role(:img)) == picture
    for _ in 0..6 { toss(tab, 15, 0, 0) }
    if next_news is none { break }
    tab.click("Next round")
    expect news(tab) == next_news
  }

  expect tab.is_visible("It’s a tie at 0 each") and tab.count(css(".best")) == 0
  tab.click("Next garden")
  expect heading(tab) == "Garden 42 / Round 1 of 3 · The Apple Tree / Gold / Berry"
  expect tab.address() == "/?garden=42"
  expect side_up(tab) == "Gold" and sliders(tab) == "45 26 8"
  expect becomes_true(750ms, () => can_toss(tab))
}
