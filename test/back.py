#!/usr/bin/env -S python3 -B
"""Back and Forward, in a browser that keeps pages for them. A page test's tabs never do."""
import time

from support.chromium import Browser, expect


def board(tab):
    """The garden, the sides, their circles, what's at stake, whose turn it is, and any offer."""
    tab.wait_for("document.querySelector('.game')")
    parts = [".garden", ".side-card h2", ".gold .thrown", ".berry .thrown", ".at-stake", ".up h2"]
    offer = tab.run("document.querySelector('dialog input')?.value")
    return [" ".join(tab.texts(part)) for part in parts] + [offer]


def back_takes_no_toss_back(browser):
    tab = browser.open()
    tab.start_game("Two players")
    tab.toss(45, 26, 8)
    tab.visit("/?garden=7")
    tab.click("Cancel")
    tab.toss(80, 0, 0)
    tab.toss(54, 58, 6)
    for step in [lambda: tab.go(-1), lambda: tab.go(1), tab.reload]:
        step()
        expect(board(tab), ["Garden 1", "Gold Berry", "4 4", "0", "+8 at stake", "Berry", None])


def robin_doesnt_toss_in_a_game_that_was_given_up(browser):
    tab = browser.open()
    tab.toss(45, 26, 8)
    tab.visit("/?garden=7")
    tab.click("Solo")
    for _ in range(3):
        tab.toss(15, 0, 0)

    tab.go(-1)
    time.sleep(10)
    expect(board(tab), ["Garden 7", "You", "0 0 0", "", "", "You", "1"])
    tab.click("Cancel")
    tab.reload()
    expect(board(tab), ["Garden 7", "You", "0 0 0", "", "", "You", None])


for check in [back_takes_no_toss_back, robin_doesnt_toss_in_a_game_that_was_given_up]:
    with Browser() as browser:
        check(browser)
