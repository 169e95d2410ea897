"""Serves a built site and drives Chromium, for the scripts here and in slow/. It isn't a test."""
import contextlib
import functools
import http.server
import json
import os
import shutil
import signal
import subprocess
import sys
import tempfile
import threading
import time


def limit_time(seconds):
    signal.signal(signal.SIGALRM, lambda *_: sys.exit("the test hung"))
    signal.alarm(seconds)


@contextlib.contextmanager
def serving(site):
    """Serves a folder on this machine, and gives its address."""
    host = functools.partial(Host, directory=site)
    with http.server.ThreadingHTTPServer(("127.0.0.1", 0), host) as server:
        threading.Thread(target=server.serve_forever, daemon=True).start()
        try:
            yield f"http://127.0.0.1:{server.server_port}/"
        finally:
            server.shutdown()


def new_profile():
    return tempfile.TemporaryDirectory(ignore_cleanup_errors=True)


@contextlib.contextmanager
def browser_for(site):
    """Gives a browser that has never seen the site, and the address to visit."""
    with new_profile() as profile, serving(site) as address, Browser(profile) as browser:
        yield browser, address


class Host(http.server.SimpleHTTPRequestHandler):
    def end_headers(self):
        # Otherwise the browser's ordinary cache could stand in for the page's own copy.
        self.send_header("Cache-Control", "no-store")
        super().end_headers()

    def log_message(self, *_):
        pass


class Browser:
    """One run of Chromium with one tab, driven over its DevTools pipe."""

    def __init__(self, profile):
        # Chromium reads commands from descriptor 3, and replies on 4.
        self.process = subprocess.Popen(
            ["sh", "-c", 'exec "$@" 3<&0 4>&1 </dev/null >/dev/null 2>&1', "sh", find_chromium(),
             "--headless", "--no-sandbox", "--disable-background-networking",
             "--remote-debugging-pipe", f"--user-data-dir={profile}"],
            stdin=subprocess.PIPE, stdout=subprocess.PIPE,
        )
        self.last_id, self.unread = 0, b""

    def __enter__(self):
        tab = self.call("Target.createTarget", url="about:blank")["targetId"]
        self.tab = self.call("Target.attachToTarget", targetId=tab, flatten=True)["sessionId"]
        return self

    def __exit__(self, *_):
        try:
            self.send("Browser.close")
            self.process.wait(20)
        finally:
            self.process.kill()

    def send(self, method, session=None, **params):
        self.last_id += 1
        message = {"id": self.last_id, "method": method, "params": params}
        if session:
            message["sessionId"] = session
        self.process.stdin.write(json.dumps(message).encode() + b"\0")
        self.process.stdin.flush()

    def call(self, method, session=None, **params):
        self.send(method, session, **params)
        while True:
            while b"\0" not in self.unread:
                self.unread += self.process.stdout.read1() or sys.exit("Chromium stopped")
            message, self.unread = self.unread.split(b"\0", 1)
            reply = json.loads(message)
            if reply.get("id") == self.last_id:
                return reply.get("result", {})

    def visit(self, address):
        problem = self.call("Page.navigate", self.tab, url=address).get("errorText")
        if problem:
            sys.exit(f"the page didn't open: {problem}")

    def resize(self, width, height):
        self.call("Emulation.setDeviceMetricsOverride", self.tab,
                  width=width, height=height, deviceScaleFactor=1, mobile=False)

    def value_of(self, expression):
        reply = self.call("Runtime.evaluate", self.tab, expression=expression, awaitPromise=True)
        return reply.get("result", {}).get("value")

    def wait_for(self, what, expression):
        deadline = time.monotonic() + 30
        while time.monotonic() < deadline:
            if self.value_of(expression) is True:
                return
            time.sleep(0.1)
        sys.exit(f"gave up waiting for {what}")

    def expect_text(self, text):
        self.wait_for(repr(text), f"document.body.innerText.includes({json.dumps(text)})")

    def click(self, label):
        self.wait_for(f"a button called {label!r}", f"""(() => {{
            const button = [...document.querySelectorAll("button")].find(
                it => (it.ariaLabel ?? it.innerText.trim()) == {json.dumps(label)});
            button?.click();
            return button != null;
        }})()""")


def find_chromium():
    names = [os.environ.get("CHROME"), os.environ.get("CHROME_PATH"), "chromium", "google-chrome"]
    chromium = next((name for name in names if name and shutil.which(name)), None)
    if not chromium:
        sys.exit("this needs Chromium, on the PATH or in CHROME_PATH")
    return chromium
