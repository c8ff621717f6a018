#!/usr/bin/env python3
"""Times Back in the built site, from the press. Only a real clock shows how long planning takes.

With SLOWDOWN=4, Chromium's processor is slowed that many times, and the times are only printed.
SECONDS is how long the antler is thrown about, and SEED picks how.
"""
import math
import os
import random
import sys
import time

sys.dont_write_bytecode = True
from chromium import PLACEMENT, playing, saved_pair

SLOWDOWN = float(os.environ.get("SLOWDOWN", 1))
SECONDS = float(os.environ.get("SECONDS", 10))
SEED = int(os.environ.get("SEED", 1))
PAIR_106 = saved_pair("pair_106")
FULL_GROWN = saved_pair("full_grown")

# Notes when Z is pressed, and each frame after that in which the antler is somewhere new.
WATCH = f"""
addEventListener('keydown', event => {{
  if (event.key != 'z') return;
  window.frames_ = [];
  let last = {PLACEMENT};
  const look = () => {{
    const now = {PLACEMENT};
    if (now != last) frames_.push((performance.now() - event.timeStamp) / 1000);
    last = now;
    requestAnimationFrame(look);
  }};
  requestAnimationFrame(look);
}}, true)"""


def follow(tab, poses):
    """Takes the antler through the poses with two fingers, from where it locks."""
    matrix = "document.querySelector('.stage').getScreenCTM()"
    scale, left, top = tab.evaluate(f"(it => [it.a, it.e, it.f])({matrix})")

    def touch(kind, pose):
        angle = math.radians(pose["turn"] / 100)
        places = [(pose["x"] + x * math.cos(angle), pose["y"] + x * math.sin(angle)) for x in (-900, 900)]
        points = [{"id": i, "x": left + x * scale, "y": top + y * scale} for i, (x, y) in enumerate(places)]
        tab.call("Input.dispatchTouchEvent", type=kind, touchPoints=points)

    touch("touchStart", poses[0])
    for pose in poses:
        touch("touchMove", pose)
        time.sleep(0.02)
    tab.call("Input.dispatchTouchEvent", type="touchEnd", touchPoints=[])


def swung_out(tab, draft):
    follow(tab, draft["escape"][:125])
    tab.hold_key("q", "KeyQ", 6)


def nearly_out(tab, draft):
    follow(tab, draft["escape"][: len(draft["escape"]) * 9 // 10])


def thrown_about(tab, draft):
    """Goes most of the way out, and is then pulled to and fro, into whatever it meets."""
    rng = random.Random(SEED)
    poses = draft["escape"][:100]
    for _ in range(int(SECONDS * 3)):
        pose = rng.choice(poses[70:100])
        poses += [{part: pose[part] + rng.randint(-700, 700) for part in pose}] * 10
    follow(tab, poses)


MOVES = [(PAIR_106, swung_out), (FULL_GROWN, nearly_out), (PAIR_106, thrown_about)]


def time_back(tab, draft, move):
    tab.evaluate(WATCH)
    time.sleep(2)
    locked = tab.pose()
    move(tab, draft)
    time.sleep(2)
    moved_to = tab.pose()
    assert "Start over" in tab.screen(), "the move freed the antlers"

    tab.call("Emulation.setCPUThrottlingRate", rate=SLOWDOWN)
    tab.hold_key("z", "KeyZ", 0)
    deadline = time.monotonic() + 30
    while tab.pose() != locked:
        assert time.monotonic() < deadline, "it never got back"
        time.sleep(0.5)
    time.sleep(0.5)
    tab.call("Emulation.setCPUThrottlingRate", rate=1)

    frames = tab.evaluate("frames_")
    print(f"Season {draft['season']}, {move.__name__}, from {moved_to}:", end=" ")
    print(f"stirred after {frames[0]:.2f} s, and arrived after {frames[-1]:.2f} s and {len(frames)} frames")
    return frames[0] <= 0.5 and frames[-1] <= 2


def is_in_time(draft, move):
    with playing(draft) as tab:
        return time_back(tab, draft, move)


def main():
    # The limits are for an idle machine, and other scripts run beside this one at first.
    late = [(draft, move) for draft, move in MOVES if not is_in_time(draft, move)]
    assert SLOWDOWN > 1 or all(is_in_time(*case) for case in late), "Back was late"


if __name__ == "__main__":
    main()
