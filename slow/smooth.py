#!/usr/bin/env -S python3 -B
"""Times low misses into hanging snakes on a real clock, so it needs an idle computer.

    stet build && SITE=site/tmp/site slow/smooth.py
"""
import os
import random
import sys

sys.path.insert(0, os.path.join(os.path.dirname(__file__), "../test"))
from support.chromium import KEPT_GAME, Browser, expect

# Notes when each frame is drawn, when the thud sounds, and when there's news.
WATCH = """
    let log = { frames: [] }
    const watch = () => {
        if (!log.called) log.frames.push(performance.now())
        requestAnimationFrame(watch)
    }
    watch()
    addEventListener("submit", () => log = { tossed: performance.now(), frames: [] }, true)
    new MutationObserver(() => {
        if (document.querySelector(".news")?.textContent) log.called ??= performance.now()
    }).observe(document, { subtree: true, childList: true, characterData: true })
    const set = AudioParam.prototype.setValueAtTime
    AudioParam.prototype.setValueAtTime = function (pitch, time) {
        if (pitch == 120) log.touched = performance.now()
        return set.call(this, pitch, time)
    }
"""

FIVE_ON_THE_1 = [(45, 22, -13), (38, 25, 2), (42, 39, 1), (48, 16, 3), (45, 27, -11)]
FIVE_AT_THE_OAK = [(39, 32, 11), (45, 19, 8), (40, 25, 11), (38, 31, -6), (40, 36, 5)]


def time_toss(tab, aim):
    tab.toss(*aim)
    log = tab.run("log")
    frames = [log["tossed"], *log["frames"], log["called"]]
    gap = max(later - earlier for earlier, later in zip(frames, frames[1:]))
    is_timed = "touched" in log and "ends on the lawn" in tab.texts(".news")[0]
    delay = f", called {log['called'] - log['touched']:.0f} ms after its thud" if is_timed else ""
    print(f"{aim}: longest gap {gap:.0f} ms{delay}", flush=True)
    assert gap <= 100, "the picture stuttered"


def try_low_tosses(tab, worst):
    """Tries these as the round's last toss. Each has to end alike with a worker and without."""
    before = tab.run(KEPT_GAME)
    lot = random.Random(1)
    drawn = [(lot.randint(15, 22), lot.randint(0, 20), lot.randint(-24, 24)) for _ in range(8)]
    for aim in [*drawn, worst]:
        endings = set()
        for is_stuck in [True, False]:
            tab.run(f"{KEPT_GAME} = {before!r}")
            tab.reload()
            if is_stuck:
                tab.run("Worker.prototype.postMessage = () => {}")
                print("With a stuck worker, ", end="")
            time_toss(tab, aim)
            endings.add(tab.run(KEPT_GAME))

        expect(len(endings), 1)


with Browser() as browser:
    tab = browser.open()
    tab.before_each_page(WATCH)
    tab.reload()
    tab.start_game("Two players")
    for aim in FIVE_ON_THE_1:
        tab.toss(*aim)

    expect(tab.texts(".at-stake"), ["+3 at stake", "+2 at stake"])
    try_low_tosses(tab, (15, 11, -19))
    news = tab.texts(".news")[0]
    assert news.startswith("Berry’s snake ends on the lawn.") and news.count("knocked down") == 5
    expect(tab.texts(".banked"), ["0", "0"])

    tab.start_game("Solo")
    for _ in range(2):
        for _ in range(6):
            tab.toss(15, 0, 0)
        tab.click("Next round")
    for aim in FIVE_AT_THE_OAK:
        tab.toss(*aim)

    try_low_tosses(tab, (21, 17, -14))
