#!/usr/bin/env python3
"""Opens the built site in Chromium, and withholds each of the files that the search needs.

A page test has no real workers, so only this shows that the page notices, and that Try again
fetches the file afresh.
"""
import sys

sys.dont_write_bytecode = True
from chromium import Site, fresh_browser, serving


class PartialSite(Site):
    withheld = None

    def do_GET(self):
        if self.withheld and self.withheld in self.path:
            self.send_error(503)
        else:
            super().do_GET()


def main():
    for withheld in ["worker-jobs", ".wasm"]:
        with serving(PartialSite) as address, fresh_browser() as tab:
            PartialSite.withheld = withheld
            tab.visit(address)
            tab.wait_for("couldn't be loaded")

            PartialSite.withheld = None
            tab.click("Try again")
            tab.wait_for("Slide and twist the pale antler")
            assert "couldn't be loaded" not in tab.screen()
            assert "went wrong" not in tab.screen()
            print(f"Try again works once {withheld} is back")


if __name__ == "__main__":
    main()
