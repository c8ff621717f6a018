#!/usr/bin/env python3
"""Opens the built site on pair 106 at season 15, with a minute's best in each earlier season.

Only a real clock and real workers show that checking the book doesn't hold up play.
"""
import os
import sys
import time

sys.dont_write_bytecode = True
from chromium import fresh_browser, saved_pair, serving

# A step in each frame, for a minute.
STEPS = int(os.environ.get("STEPS", 3600))

# It was grown from seed 106, and then from 10601, 10602 and so on.
DRAFT = saved_pair("pair_106")

# Whether a button's middle can be clicked, and its number and stars fit it at a readable size.
IS_USABLE = """(button => {
  button.scrollIntoView({block: 'center'});
  const box = button.getBoundingClientRect();
  const [numeral, stars] = [...button.querySelectorAll('.numeral, .star-row')];
  return button.contains(document.elementFromPoint(box.x + box.width / 2, box.y + box.height / 2))
    && Math.min(box.width, box.height) >= 44
    && numeral.getBoundingClientRect().right <= stars.getBoundingClientRect().left
    && stars.getBoundingClientRect().right <= box.right && box.right <= innerWidth
    && parseFloat(getComputedStyle(stars).fontSize) >= 12;
})"""


def fingerprint(season):
    tines = [it for side in ("loose", "fixed") for it in DRAFT[side]["tines"] if it["season"] <= season]
    discs = [limb[end] for tine in tines for limb in tine["limbs"] for end in ("base", "tip")]
    result = 0x811C9DC5
    for byte in " ".join(f"{it['x']} {it['y']} {it['radius']}" for it in discs).encode():
        result = (result ^ byte) * 0x01000193 % 2**32
    return result


def steps_through(poses):
    pairs = zip([{"x": 0, "y": 0, "turn": 0}] + poses, poses)
    return [pose[part] - last[part] for last, pose in pairs for part in ("x", "y", "turn")]


def best(season):
    """It swings to and fro, and then leaves by the newest escape, which earns two stars."""
    escape = DRAFT["escape"]
    there_and_back = escape[:51] + escape[49:0:-1]
    trail = there_and_back * (STEPS // len(there_and_back)) + escape
    return {
        "season": season, "antlers": fingerprint(season), "easing": 0, "is_hinted": False,
        "escape": steps_through(escape), "trail": steps_through(trail), "abandoned": [],
    }


def seconds_until_it_moves(tab, address, saves):
    tab.store(address, saves)
    began = time.monotonic()
    tab.visit(address)
    tab.wait_for("Start over")
    locked = tab.pose()
    tab.click("Twist left")
    while tab.pose() == locked:
        assert time.monotonic() < began + 60, "the antler never moved"
    return time.monotonic() - began


def main():
    newest = {"antlers": {"draft": DRAFT}}
    bests = {f"best/{season}": best(season) for season in range(1, 15)}

    with serving() as address, fresh_browser() as tab:
        # The first load also fills the browser's caches.
        without = [seconds_until_it_moves(tab, address, newest) for _ in range(2)][-1]
        full = seconds_until_it_moves(tab, address, newest | bests)
        assert "Counting your stars" in tab.screen(), "play waited for the book"
        began = time.monotonic()
        tab.wait_for("28 stars in all")
        print(f"It moved after {full:.1f} s, or {without:.1f} s with no bests")
        print(f"The stars were all counted {time.monotonic() - began:.1f} s later")

        for width in [1280, 390]:
            tab.resize(width)
            for season in range(1, 16):
                button = f"document.querySelector('[aria-label=\"Season {season}\"]')"
                assert tab.evaluate(f"{IS_USABLE}({button})"), (width, season)
                tab.evaluate(f"{button}.click()")
                tab.wait_for(f"Season {season} ·")
                tab.wait_for("Enlarge" if season < 15 else "Start over")


if __name__ == "__main__":
    main()
