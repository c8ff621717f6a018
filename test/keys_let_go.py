#!/usr/bin/env python3
"""Lets go of keys as real keyboards report it, which may be by another name than they went down with.

The page tests can't send such events.
"""
import sys
import time

sys.dont_write_bytecode = True
from chromium import ALT, CTRL, META, SHIFT, playing, saved_pair

# Each letter by its place on the keyboard. The last two are on a French one.
LETTERS = [(letter, f"Key{letter.upper()}") for letter in "qewasd"] + [("q", "KeyA"), ("a", "KeyQ")]

# A key that's pressed meanwhile, its flag, and what the letter is then called as it's let go.
MEANWHILE = [
    ("Alt", ALT, "´"),
    ("Alt", ALT, "Dead"),
    ("Control", CTRL, "Unidentified"),
    ("Shift", SHIFT, "E"),
    ("GroupNext", 0, "й"),
    ("GroupNext", 0, "w"),
    ("Meta", META, None),  # A Mac doesn't report it at all.
]

BACK_IS_DISABLED = "[...document.querySelectorAll('button')].find(it => it.innerText.trim() == 'Back').disabled"


def let_go_under_option(tab, letter, reported):
    code = f"Key{letter.upper()}"
    tab.send_key("keyDown", letter, code)
    time.sleep(0.1)
    tab.send_key("keyDown", "Alt", "AltLeft", ALT)
    tab.send_key("keyUp", reported, code, ALT)
    tab.send_key("keyUp", "Alt", "AltLeft")
    time.sleep(3)
    resting = tab.pose()
    assert resting != [0, 0, 0] and abs(resting[2]) < 10, resting

    tab.drag_down(-4 if letter == "s" else 4)
    time.sleep(1)
    assert tab.pose() != resting
    tab.click("Back")
    time.sleep(2)
    assert tab.pose() == resting, (tab.pose(), resting)
    tab.click("Start over")


def stops(tab, letter, code, other, flag, reported):
    """A key that's still held would keep the move going, so one Back would take back the next too."""
    tab.send_key("keyDown", letter, code)
    tab.send_key("keyDown", other, other, flag)
    if reported:
        tab.send_key("keyUp", reported, code, flag)
    time.sleep(0.7)
    resting = tab.pose()
    assert resting != [0, 0, 0]

    tab.click("Twist left")
    time.sleep(0.3)
    tab.click("Back")
    deadline = time.monotonic() + 3
    while tab.pose() != resting and time.monotonic() < deadline:
        time.sleep(0.05)
    has_stopped = tab.pose() == resting and not tab.evaluate(BACK_IS_DISABLED)
    tab.send_key("keyUp", other, other)
    tab.click("Start over")
    return has_stopped


def main():
    with playing(saved_pair("pair_104")) as tab:
        let_go_under_option(tab, "q", "œ")
        let_go_under_option(tab, "s", "ß")
        cases = [(*LETTERS[i % len(LETTERS)], *MEANWHILE[i % len(MEANWHILE)]) for i in range(16)]
        stuck = [case for case in cases if not stops(tab, *case)]
        assert not stuck, stuck


if __name__ == "__main__":
    main()
