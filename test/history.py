#!/usr/bin/env -S python3 -B
"""Wherever the browser's history leads, the page is what loading that address gives, and the kept
game is untouched."""
import random
import time

from support.chromium import KEPT_GAME, Browser, expect


def shown(tab):
    """All that the page shows, once any toss has ended."""
    tab.wait_for("document.querySelector('.news')?.textContent")
    return tab.run("""[
        document.body.innerText.split(/\\n+/),
        [...document.querySelectorAll('input')].map(field => field.value),
        document.querySelector('[aria-label=Sound]').ariaPressed,
        location.search,
    ]""")


def kept(tab):
    return tab.run(KEPT_GAME)


def play_on(tab, lot):
    shown(tab)
    if tab.texts("dialog"):
        tab.click(lot.choice(["Cancel", "Solo", "Two players"]))
    if lot.random() < 0.3:
        tab.click("Sound")
    if len(tab.texts(".thrown")) == 5:
        tab.start_game("Solo")
    tab.toss(15, lot.randrange(10), 0)


def wander(browser):
    lot = random.Random(1)
    tab = browser.open()
    tab.start_game("Two players")
    elsewhere = browser.origin.replace("127.0.0.1", "localhost") + "/icon.svg"
    for address in ["/?garden=7", elsewhere, "#top", "/", "/?garden=9", elsewhere]:
        play_on(tab, lot)
        lot.choice([lambda: tab.let_go(15, 0, 0), lambda: tab.click("How to play")])()
        tab.visit(tab.run("location.href") + address if address == "#top" else address)
        other = browser.open(f"/?garden={lot.randint(1, 100)}")
        play_on(other, lot)
        pages = {
            steps: entry["url"] for steps, entry in tab.history().items()
            if steps != 0 and entry["url"].startswith(browser.origin)
        }

        steps = -1 if address == "#top" else lot.choice(list(pages))
        other.visit(pages[steps])
        wanted, before = shown(other), kept(other)
        other.close()
        tab.go(steps)
        expect(shown(tab), wanted)
        assert kept(tab) == before, "the kept game changed"


def an_old_page_does_nothing_while_the_network_is_slow(browser, mode):
    tab = browser.open()
    tab.start_game(mode)
    tab.toss(15, 0, 0)
    tab.visit("/?garden=7")
    tab.click("Solo")
    before = kept(tab)

    browser.server.is_answering.clear()
    tab.call("Page.navigateToHistoryEntry", entryId=tab.history()[-1]["id"])
    time.sleep(1)
    tab.press_space()
    time.sleep(3)
    browser.server.is_answering.set()
    shown(tab)
    assert kept(tab) == before, "the kept game changed"


with Browser() as browser:
    wander(browser)
for mode in ["Against Robin", "Two players"]:
    with Browser() as browser:
        an_old_page_does_nothing_while_the_network_is_slow(browser, mode)
