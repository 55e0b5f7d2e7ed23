#!/usr/bin/env -S python3 -B
"""Each toss uses one snake, and ends as it should, though the worker never answers."""
from support.chromium import Browser, expect

with Browser() as browser:
    tab = browser.open()
    tab.run("Worker.prototype.postMessage = () => { window.wasAsked = true }")
    tab.start_game("Two players")
    for aim in [(80, 0, 0), (15, 0, 0), (45, 26, 8)]:
        tab.toss(*aim)

    expect(tab.run("window.wasAsked"), True)
    expect([tab.texts(".gold .thrown"), tab.texts(".berry .thrown")], [["0", "4"], ["0"]])
    expect(tab.texts(".up h2"), ["Berry"])
