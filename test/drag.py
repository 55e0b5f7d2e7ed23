#!/usr/bin/env -S python3 -B
"""Drags and turns of the wheel that mustn't aim, and that a page test has no steps for."""
from support.chromium import Browser, expect

FIRST_AIM, PULLED_AIM = "45 26 8", "37 71 8"
CTRL = 2


def state(tab):
    """The sliders, and whether Toss is still waiting for the first snake."""
    tab.run("window.isDrawn = false; requestAnimationFrame(() => isDrawn = true)")
    tab.wait_for("isDrawn")
    sliders = tab.run("[...document.querySelectorAll('[type=range]')].map(it => it.value)")
    return " ".join(sliders), tab.texts(".news")[0].startswith("Drag anywhere")


def pull_back(tab, button):
    tab.mouse("mousePressed", 500, 350, button)
    tab.mouse("mouseMoved", 340, 470, button)


def release(tab, button):
    tab.mouse("mouseReleased", 340, 470, button)


def turn_wheel_up(tab, pixels, keys=0):
    tab.run("window.isTurned = false; addEventListener('wheel', () => isTurned = true)")
    tab.call("Input.dispatchMouseEvent", type="mouseWheel", x=500, y=350,
             deltaX=0, deltaY=-pixels, modifiers=keys)
    tab.wait_for("isTurned")


def leaving_the_window_calls_off_a_drag(tab):
    pull_back(tab, "left")
    expect(state(tab), (PULLED_AIM, True))
    tab.run("dispatchEvent(new FocusEvent('blur'))")
    expect(state(tab), (FIRST_AIM, True))
    release(tab, "left")
    expect(state(tab), (FIRST_AIM, True))


def only_the_left_button_aims_and_tosses(tab):
    pull_back(tab, "right")
    expect(state(tab), (FIRST_AIM, True))
    release(tab, "right")
    expect(state(tab), (FIRST_AIM, True))

    pull_back(tab, "left")
    release(tab, "left")
    expect(state(tab)[1], False)


def the_wheel_with_ctrl_leaves_the_tumble(tab):
    for tumble in [8, 8, 8, 9]:
        turn_wheel_up(tab, 10)
        expect(state(tab), (f"45 26 {tumble}", True))

    turn_wheel_up(tab, 100, CTRL)
    expect(state(tab), ("45 26 9", True))


for check in [
    leaving_the_window_calls_off_a_drag,
    only_the_left_button_aims_and_tosses,
    the_wheel_with_ctrl_leaves_the_tumble,
]:
    with Browser() as browser:
        tab = browser.open()
        tab.start_game("Two players")
        check(tab)
