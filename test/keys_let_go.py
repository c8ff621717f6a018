#!/usr/bin/env python3
"""Lets go of keys as real keyboards report it, which may be by another name than they went down with.

The page tests can't send such events.
"""
import json
import pathlib
import re
import sys
import time

sys.dont_write_bytecode = True
from chromium import playing

PAIR_104 = json.loads((pathlib.Path(__file__).parent / "../site/src/rules/pair_104.json").read_text())

ALT = 1


def send(tab, kind, key, code, modifiers=0):
    tab.call("Input.dispatchKeyEvent", type=kind, key=key, code=code, modifiers=modifiers)


def pose(tab):
    placement = tab.evaluate("document.querySelector('.loose.antler').getAttribute('transform')")
    return [float(number) for number in re.findall(r"[-\d.]+", placement)]


def drag_down(tab, millimeters):
    scale = tab.evaluate("document.querySelector('.stage').getScreenCTM().a")
    for kind, down in [("mousePressed", 0), ("mouseMoved", millimeters), ("mouseReleased", millimeters)]:
        tab.call("Input.dispatchMouseEvent", type=kind, x=400, y=500 + down * 10 * scale, button="left")
        time.sleep(0.3)


def let_go_under_option(tab, letter, reported):
    code = f"Key{letter.upper()}"
    send(tab, "keyDown", letter, code)
    time.sleep(0.1)
    send(tab, "keyDown", "Alt", "AltLeft", ALT)
    send(tab, "keyUp", reported, code, ALT)
    send(tab, "keyUp", "Alt", "AltLeft")
    time.sleep(3)
    resting = pose(tab)
    assert resting != [0, 0, 0] and abs(resting[2]) < 10, resting

    drag_down(tab, -4 if letter == "s" else 4)
    time.sleep(1)
    assert pose(tab) != resting
    tab.click("Back")
    time.sleep(2)
    assert pose(tab) == resting, (pose(tab), resting)
    tab.click("Start over")


def main():
    with playing(PAIR_104) as tab:
        let_go_under_option(tab, "q", "œ")
        let_go_under_option(tab, "s", "ß")


if __name__ == "__main__":
    main()
