"""Serves the built site and drives Chromium, for the scripts beside this and in slow/."""
import contextlib
import functools
import http.server
import json
import os
import pathlib
import re
import shutil
import subprocess
import tempfile
import threading
import time

PATIENCE_SECONDS = 90

# JavaScript for where the pale antler is drawn.
PLACEMENT = "document.querySelector('.loose.antler').getAttribute('transform')"

# The flags for the keys that are held during an event.
ALT, CTRL, META, SHIFT = 1, 2, 4, 8


def saved_pair(name):
    """One of the real tangles that the page tests play on too."""
    return json.loads((pathlib.Path(__file__).parent / f"../site/src/rules/{name}.json").read_text())


class Tab:
    """Talks to Chromium by its DevTools protocol, over a pair of pipes."""

    def __init__(self, requests, replies):
        self.requests, self.replies = requests, replies
        self.calls, self.session = 0, {}
        target = self.call("Target.createTarget", url="about:blank")
        self.session = self.call("Target.attachToTarget", flatten=True, **target)

    def call(self, method, **params):
        self.calls += 1
        request = {"id": self.calls, "method": method, "params": params, **self.session}
        self.requests.write(json.dumps(request).encode() + b"\0")
        self.requests.flush()
        while True:
            reply = json.loads(b"".join(iter(self.next_byte, b"\0")))
            if reply.get("id") == self.calls:
                assert "error" not in reply, reply
                return reply["result"]

    def next_byte(self):
        byte = self.replies.read(1)
        assert byte, "Chromium has stopped"
        return byte

    def evaluate(self, expression):
        reply = self.call("Runtime.evaluate", expression=expression, returnByValue=True)
        assert "exceptionDetails" not in reply, reply
        return reply["result"].get("value")

    def screen(self):
        return self.evaluate("document.body?.innerText ?? ''")

    def wait_for(self, text):
        deadline = time.monotonic() + PATIENCE_SECONDS
        while text not in self.screen():
            assert time.monotonic() < deadline, f"{text!r} never came. It shows:\n{self.screen()}"
            time.sleep(0.1)

    def click(self, label):
        buttons = "[...document.querySelectorAll('button')]"
        self.evaluate(f"{buttons}.find(it => it.innerText.trim() == {label!r}).click()")

    def visit(self, address):
        self.call("Page.navigate", url=address)

    def resize(self, width):
        self.call("Emulation.setDeviceMetricsOverride", width=width, height=800, deviceScaleFactor=1, mobile=False)

    def store(self, address, saves):
        """Leaves just these saves in the site's storage. It goes to the icon, so that the page doesn't run."""
        self.visit(address + "icon.svg")
        self.evaluate("localStorage.clear()")
        for key, value in saves.items():
            text = json.dumps(value, separators=(",", ":"))
            self.evaluate(f"localStorage.setItem({key!r}, {json.dumps(text)})")

    def pose(self):
        """The pale antler's x, y and degrees, as it's drawn."""
        return [float(number) for number in re.findall(r"[-\d.]+", self.evaluate(PLACEMENT))]

    def send_key(self, kind, key, code, modifiers=0):
        """`key` is what it types, and `code` is its place on the keyboard."""
        self.call("Input.dispatchKeyEvent", type=kind, key=key, code=code, modifiers=modifiers)

    def hold_key(self, key, code, seconds):
        self.send_key("keyDown", key, code)
        time.sleep(seconds)
        self.send_key("keyUp", key, code)

    def drag_down(self, millimeters, button="left"):
        scale = self.evaluate("document.querySelector('.stage').getScreenCTM().a")
        for kind, down in [("mousePressed", 0), ("mouseMoved", millimeters), ("mouseReleased", millimeters)]:
            self.call("Input.dispatchMouseEvent", type=kind, x=400, y=500 + down * 10 * scale, button=button)
            time.sleep(0.3)


@contextlib.contextmanager
def fresh_browser():
    with tempfile.TemporaryDirectory(ignore_cleanup_errors=True) as profile:
        program = os.environ.get("CHROME_PATH") or shutil.which("chromium") or "google-chrome"
        flags = ["--headless", "--remote-debugging-pipe", f"--user-data-dir={profile}"]
        flags += ["--disable-background-networking", "--no-first-run"]
        if os.geteuid() == 0:
            flags.append("--no-sandbox")  # Chromium won't start as root without this.

        # It reads requests from descriptor 3, and writes replies to 4.
        command = ["sh", "-c", 'exec "$@" 3<&0 4>&1 </dev/null >/dev/null 2>&1', "sh", program]
        with subprocess.Popen(command + flags, stdin=subprocess.PIPE, stdout=subprocess.PIPE) as it:
            try:
                yield Tab(it.stdin, it.stdout)
            finally:
                it.terminate()


class Site(http.server.SimpleHTTPRequestHandler):
    def log_message(self, *_):
        pass


@contextlib.contextmanager
def serving(site=Site):
    """Serves the built site, and gives its address."""
    handler = functools.partial(site, directory=os.environ["SITE"])
    with http.server.ThreadingHTTPServer(("127.0.0.1", 0), handler) as server:
        threading.Thread(target=server.serve_forever, daemon=True).start()
        try:
            yield f"http://127.0.0.1:{server.server_port}/"
        finally:
            server.shutdown()


@contextlib.contextmanager
def playing(draft):
    """Opens the built site in a fresh browser, with this tangle saved in it."""
    with serving() as address, fresh_browser() as tab:
        tab.resize(1280)
        tab.store(address, {"antlers": {"draft": draft}})
        tab.visit(address)
        tab.wait_for("Start over")
        yield tab
