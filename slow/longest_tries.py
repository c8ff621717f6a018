#!/usr/bin/env python3
"""Opens the built site on 14-season antlers, with nearly as long a try as a browser has room for.

It then twists the antler, takes that back, twists it again and reloads, which is only seen with a
real clock and a real worker here.
"""
import pathlib
import sys
import time

sys.dont_write_bytecode = True
sys.path.insert(0, str(pathlib.Path(__file__).parent / "../test"))
from chromium import fresh_browser, saved_pair, serving

STEPS = 140_000


def open_game(tab, address):
    tab.visit(address)
    tab.wait_for("Finding your place")
    began = time.monotonic()
    tab.wait_for("Start over")
    print(f"It found its place in {time.monotonic() - began:.1f} s")


def main():
    draft = saved_pair("full_grown")
    there_and_back = draft["escape"][:80] + draft["escape"][78:0:-1]
    trail = [there_and_back[i % len(there_and_back)] for i in range(STEPS)]
    saves = {"antlers": {"draft": draft}, "tries": {"draft": draft, "abandoned": [], "trail": trail}}

    with serving() as address, fresh_browser() as tab:
        tab.store(address, saves)
        open_game(tab, address)
        end = trail[-1]
        saved = [end["x"], end["y"], end["turn"] / 100]
        assert tab.pose() == saved, tab.pose()

        tab.click("Twist right")
        time.sleep(3)
        assert tab.pose() != saved
        tab.click("Back")
        time.sleep(2)
        assert tab.pose() == saved, tab.pose()

        tab.click("Twist right")
        time.sleep(3)
        resting = tab.pose()
        assert resting != saved
        open_game(tab, address)
        assert tab.pose() == resting, tab.pose()


if __name__ == "__main__":
    main()
