#!/usr/bin/env python3
"""Opens the built site on 14-season antlers, with nearly as long a try as a browser has room for.

It then twists the antler, takes that back, twists it again and reloads, which is only seen with a
real clock and a real worker here.
"""
import functools
import http.server
import json
import os
import pathlib
import sys
import threading
import time

sys.dont_write_bytecode = True
sys.path.insert(0, str(pathlib.Path(__file__).parent / "../test"))
from chromium import fresh_browser

STEPS = 140_000
DRAFT = pathlib.Path(__file__).parent / "../site/src/rules/full_grown.json"


class Site(http.server.SimpleHTTPRequestHandler):
    def log_message(self, *_):
        pass


def placement(tab):
    return tab.evaluate("document.querySelector('.loose.antler').getAttribute('transform')")


def open_game(tab, address):
    tab.call("Page.navigate", url=address)
    tab.wait_for("Finding your place")
    began = time.monotonic()
    tab.wait_for("Start over")
    print(f"It found its place in {time.monotonic() - began:.1f} s")


def main():
    handler = functools.partial(Site, directory=os.environ["SITE"])
    server = http.server.ThreadingHTTPServer(("127.0.0.1", 0), handler)
    threading.Thread(target=server.serve_forever, daemon=True).start()
    address = f"http://127.0.0.1:{server.server_port}/"

    draft = json.loads(DRAFT.read_text())
    there_and_back = draft["escape"][:80] + draft["escape"][78:0:-1]
    trail = [there_and_back[i % len(there_and_back)] for i in range(STEPS)]
    saves = {"antlers": {"draft": draft}, "tries": {"draft": draft, "abandoned": [], "trail": trail}}

    with fresh_browser() as tab:
        tab.call("Page.navigate", url=address + "icon.svg")
        for key, value in saves.items():
            text = json.dumps(value, separators=(",", ":"))
            tab.evaluate(f"localStorage.setItem({key!r}, {json.dumps(text)})")

        open_game(tab, address)
        end = trail[-1]
        saved = f"translate({end['x']} {end['y']}) rotate({end['turn'] / 100})"
        assert placement(tab) == saved, placement(tab)

        tab.click("Twist right")
        time.sleep(3)
        assert placement(tab) != saved
        tab.click("Back")
        time.sleep(2)
        assert placement(tab) == saved, placement(tab)

        tab.click("Twist right")
        time.sleep(3)
        resting = placement(tab)
        assert resting != saved
        open_game(tab, address)
        assert placement(tab) == resting, placement(tab)


if __name__ == "__main__":
    main()
