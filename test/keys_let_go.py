#!/usr/bin/env python3
"""Lets go of keys as real keyboards report it, which may be by another name than they went down with.

The page tests can't send such events.
"""
import json
import pathlib
import re
import sys
import time

sys.dont_write_bytecode = True
from chromium import playing

PAIR_104 = json.loads((pathlib.Path(__file__).parent / "../site/src/rules/pair_104.json").read_text())

ALT, CTRL, META, SHIFT = 1, 2, 4, 8

# Each letter by its place on the keyboard. The last two are on a French one.
LETTERS = [(letter, f"Key{letter.upper()}") for letter in "qewasd"] + [("q", "KeyA"), ("a", "KeyQ")]

# A key that's pressed meanwhile, its flag, and what the letter is then called as it's let go.
MEANWHILE = [
    ("Alt", ALT, "´"),
    ("Alt", ALT, "Dead"),
    ("Control", CTRL, "Unidentified"),
    ("Shift", SHIFT, "E"),
    ("GroupNext", 0, "й"),
    ("GroupNext", 0, "w"),
    ("Meta", META, None),  # A Mac doesn't report it at all.
]

BACK_IS_DISABLED = "[...document.querySelectorAll('button')].find(it => it.innerText.trim() == 'Back').disabled"


def send(tab, kind, key, code, modifiers=0):
    tab.call("Input.dispatchKeyEvent", type=kind, key=key, code=code, modifiers=modifiers)


def pose(tab):
    placement = tab.evaluate("document.querySelector('.loose.antler').getAttribute('transform')")
    return [float(number) for number in re.findall(r"[-\d.]+", placement)]


def drag_down(tab, millimeters):
    scale = tab.evaluate("document.querySelector('.stage').getScreenCTM().a")
    for kind, down in [("mousePressed", 0), ("mouseMoved", millimeters), ("mouseReleased", millimeters)]:
        tab.call("Input.dispatchMouseEvent", type=kind, x=400, y=500 + down * 10 * scale, button="left")
        time.sleep(0.3)


def let_go_under_option(tab, letter, reported):
    code = f"Key{letter.upper()}"
    send(tab, "keyDown", letter, code)
    time.sleep(0.1)
    send(tab, "keyDown", "Alt", "AltLeft", ALT)
    send(tab, "keyUp", reported, code, ALT)
    send(tab, "keyUp", "Alt", "AltLeft")
    time.sleep(3)
    resting = pose(tab)
    assert resting != [0, 0, 0] and abs(resting[2]) < 10, resting

    drag_down(tab, -4 if letter == "s" else 4)
    time.sleep(1)
    assert pose(tab) != resting
    tab.click("Back")
    time.sleep(2)
    assert pose(tab) == resting, (pose(tab), resting)
    tab.click("Start over")


def stops(tab, letter, code, other, flag, reported):
    """A key that's still held would keep the move going, so one Back would take back the next too."""
    send(tab, "keyDown", letter, code)
    send(tab, "keyDown", other, other, flag)
    if reported:
        send(tab, "keyUp", reported, code, flag)
    time.sleep(0.7)
    resting = pose(tab)
    assert resting != [0, 0, 0]

    tab.click("Twist left")
    time.sleep(0.3)
    tab.click("Back")
    deadline = time.monotonic() + 3
    while pose(tab) != resting and time.monotonic() < deadline:
        time.sleep(0.05)
    has_stopped = pose(tab) == resting and not tab.evaluate(BACK_IS_DISABLED)
    send(tab, "keyUp", other, other)
    tab.click("Start over")
    return has_stopped


def main():
    with playing(PAIR_104) as tab:
        let_go_under_option(tab, "q", "œ")
        let_go_under_option(tab, "s", "ß")
        cases = [(*LETTERS[i % len(LETTERS)], *MEANWHILE[i % len(MEANWHILE)]) for i in range(16)]
        stuck = [case for case in cases if not stops(tab, *case)]
        assert not stuck, stuck


if __name__ == "__main__":
    main()
