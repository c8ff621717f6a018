"""Drives Chromium, for the scripts beside this."""
import contextlib
import functools
import http.server
import json
import os
import shutil
import subprocess
import tempfile
import threading
import time

PATIENCE_SECONDS = 90


class Tab:
    """Talks to Chromium by its DevTools protocol, over a pair of pipes."""

    def __init__(self, requests, replies):
        self.requests, self.replies = requests, replies
        self.calls, self.session = 0, {}
        target = self.call("Target.createTarget", url="about:blank")
        self.session = self.call("Target.attachToTarget", flatten=True, **target)

    def call(self, method, **params):
        self.calls += 1
        request = {"id": self.calls, "method": method, "params": params, **self.session}
        self.requests.write(json.dumps(request).encode() + b"\0")
        self.requests.flush()
        while True:
            reply = json.loads(b"".join(iter(self.next_byte, b"\0")))
            if reply.get("id") == self.calls:
                assert "error" not in reply, reply
                return reply["result"]

    def next_byte(self):
        byte = self.replies.read(1)
        assert byte, "Chromium has stopped"
        return byte

    def evaluate(self, expression):
        reply = self.call("Runtime.evaluate", expression=expression, returnByValue=True)
        assert "exceptionDetails" not in reply, reply
        return reply["result"].get("value")

    def screen(self):
        return self.evaluate("document.body?.innerText ?? ''")

    def wait_for(self, text):
        deadline = time.monotonic() + PATIENCE_SECONDS
        while text not in self.screen():
            assert time.monotonic() < deadline, f"{text!r} never came. It shows:\n{self.screen()}"
            time.sleep(0.1)

    def click(self, label):
        buttons = "[...document.querySelectorAll('button')]"
        self.evaluate(f"{buttons}.find(it => it.innerText.trim() == {label!r}).click()")


@contextlib.contextmanager
def fresh_browser():
    with tempfile.TemporaryDirectory(ignore_cleanup_errors=True) as profile:
        program = os.environ.get("CHROME_PATH") or shutil.which("chromium") or "google-chrome"
        flags = ["--headless", "--remote-debugging-pipe", f"--user-data-dir={profile}"]
        flags += ["--disable-background-networking", "--no-first-run"]
        if os.geteuid() == 0:
            flags.append("--no-sandbox")  # Chromium won't start as root without this.

        # It reads requests from descriptor 3, and writes replies to 4.
        command = ["sh", "-c", 'exec "$@" 3<&0 4>&1 </dev/null >/dev/null 2>&1', "sh", program]
        with subprocess.Popen(command + flags, stdin=subprocess.PIPE, stdout=subprocess.PIPE) as it:
            try:
                yield Tab(it.stdin, it.stdout)
            finally:
                it.terminate()


class Site(http.server.SimpleHTTPRequestHandler):
    def log_message(self, *_):
        pass


@contextlib.contextmanager
def playing(draft):
    """Opens the built site in a fresh browser, with this tangle saved in it."""
    handler = functools.partial(Site, directory=os.environ["SITE"])
    with http.server.ThreadingHTTPServer(("127.0.0.1", 0), handler) as server, fresh_browser() as tab:
        threading.Thread(target=server.serve_forever, daemon=True).start()
        address = f"http://127.0.0.1:{server.server_port}/"
        tab.call("Emulation.setDeviceMetricsOverride", width=1280, height=800, deviceScaleFactor=1, mobile=False)
        tab.call("Page.navigate", url=address + "icon.svg")
        tab.evaluate(f"localStorage.setItem('antlers', {json.dumps(json.dumps({'draft': draft}))})")
        tab.call("Page.navigate", url=address)
        tab.wait_for("Start over")
        try:
            yield tab
        finally:
            server.shutdown()
