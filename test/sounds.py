#!/usr/bin/env -S python3 -B
"""The sounds that the page plays for a toss, told apart by the pitch that each tone begins at."""
from support.chromium import Browser, expect

WHOOSH, KNOCK, THUD, LOSS = [180], [420], [120], [330]
THREE_COILS, GAIN = [494, 622, 784], [523, 659, 784]

# A tone's loudness is set in the same way as its pitch, but is never over 1.
LISTEN = """
    window.pitches = []
    const set = AudioParam.prototype.setValueAtTime
    AudioParam.prototype.setValueAtTime = function (value, time) {
        if (value > 1) pitches.push(Math.round(value))
        return set.call(this, value, time)
    }
"""


def heard_in(tab, *aim):
    tab.toss(*aim)
    return tab.run("pitches.splice(0)")


with Browser() as browser:
    tab = browser.open()
    tab.run(LISTEN)
    tab.start_game("Two players")
    expect(heard_in(tab, 45, 26, 8), WHOOSH + KNOCK + THREE_COILS + GAIN)

    # This gains as much as it takes away. Its snake has no coil at rest, but may make some first.
    heard = heard_in(tab, 45, 26, 8)
    expect(tab.texts(".thrown"), ["3", "1"])
    expect(heard, WHOOSH + KNOCK + THREE_COILS[:len(heard) - 2])

    tab.start_game("Two players")
    heard_in(tab, 45, 26, -12)
    expect(heard_in(tab, 15, 3, -24), WHOOSH + THUD + LOSS)

    tab.start_game("Two players")
    tab.click("Sound")
    expect(heard_in(tab, 45, 26, 8), [])
    expect(tab.texts(".thrown"), ["4"])
