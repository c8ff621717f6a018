#!/usr/bin/env python3
"""Gives the built site input that mustn't move the antler, each beside the like input that must.

The page tests can't send such events.
"""
import sys
import time

sys.dont_write_bytecode = True
from chromium import CTRL, playing, saved_pair


def turn_wheel(tab, modifiers=0):
    tab.call("Input.dispatchMouseEvent", type="mouseWheel", x=400, y=500, deltaX=0, deltaY=100, modifiers=modifiers)


def expect_stillness(tab):
    time.sleep(0.5)
    travel = tab.evaluate("document.querySelector('.travel dd').innerText")
    assert (tab.pose(), travel) == ([0, 0, 0], "0 mm"), (tab.pose(), travel)


def expect_movement(tab, is_as_asked):
    deadline = time.monotonic() + 10
    while not is_as_asked(*tab.pose()):
        assert time.monotonic() < deadline, tab.pose()
        time.sleep(0.1)
    tab.click("Start over")


def main():
    with playing(saved_pair("pair_104")) as tab:
        tab.drag_down(10, button="middle")
        expect_stillness(tab)
        tab.drag_down(10)
        expect_movement(tab, lambda x, y, degrees: y > 0 and degrees == 0)

        turn_wheel(tab, CTRL)
        expect_stillness(tab)
        turn_wheel(tab)
        expect_movement(tab, lambda x, y, degrees: degrees < 0)

        # A Russian layout has this letter in Q's place.
        tab.hold_key("й", "KeyQ", 0.3)
        expect_stillness(tab)
        tab.hold_key("ArrowDown", "ArrowDown", 0.1)
        expect_movement(tab, lambda x, y, degrees: y > 0 and degrees == 0)


if __name__ == "__main__":
    main()
