#!/usr/bin/env python3
"""Opens the built site in Chromium, and withholds each of the files that the search needs.

A page test has no real workers, so only this shows that the page notices, and that Try again
fetches the file afresh.
"""
import functools
import http.server
import os
import sys
import threading

sys.dont_write_bytecode = True
from chromium import fresh_browser


class Site(http.server.SimpleHTTPRequestHandler):
    withheld = None

    def do_GET(self):
        if Site.withheld and Site.withheld in self.path:
            self.send_error(503)
        else:
            super().do_GET()

    def log_message(self, *_):
        pass


def main():
    handler = functools.partial(Site, directory=os.environ["SITE"])
    server = http.server.ThreadingHTTPServer(("127.0.0.1", 0), handler)
    threading.Thread(target=server.serve_forever, daemon=True).start()

    for withheld in ["worker-jobs", ".wasm"]:
        with fresh_browser() as tab:
            Site.withheld = withheld
            tab.call("Page.navigate", url=f"http://127.0.0.1:{server.server_port}/")
            tab.wait_for("couldn't be loaded")

            Site.withheld = None
            tab.click("Try again")
            tab.wait_for("Slide and twist the pale antler")
            assert "couldn't be loaded" not in tab.screen()
            assert "went wrong" not in tab.screen()
            print(f"Try again works once {withheld} is back")


if __name__ == "__main__":
    main()
