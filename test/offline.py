#!/usr/bin/env python3
"""Opens the built site once in Chromium, stops both the server and the browser, and opens it again.

A page test has no service worker, so only this shows that the page really works with no signal.
"""
import functools
import http.server
import json
import os
import shutil
import signal
import subprocess
import sys
import tempfile
import threading
import time
from pathlib import Path

PUBLIC = Path("site/public")


class Host(http.server.SimpleHTTPRequestHandler):
    def end_headers(self):
        # Otherwise the browser's ordinary cache could stand in for the page's own copy.
        self.send_header("Cache-Control", "no-store")
        super().end_headers()

    def log_message(self, *_):
        pass


class Browser:
    """One run of Chromium with one tab, driven over its DevTools pipe."""

    def __init__(self, chromium, profile):
        # Chromium reads commands from descriptor 3, and replies on 4.
        self.process = subprocess.Popen(
            ["sh", "-c", 'exec "$@" 3<&0 4>&1 </dev/null >/dev/null 2>&1', "sh", chromium,
             "--headless", "--no-sandbox", "--disable-background-networking",
             "--remote-debugging-pipe", f"--user-data-dir={profile}"],
            stdin=subprocess.PIPE, stdout=subprocess.PIPE,
        )
        self.last_id, self.unread = 0, b""

    def __enter__(self):
        tab = self.call("Target.createTarget", url="about:blank")["targetId"]
        self.tab = self.call("Target.attachToTarget", targetId=tab, flatten=True)["sessionId"]
        return self

    def __exit__(self, *_):
        try:
            self.send("Browser.close")
            self.process.wait(20)
        finally:
            self.process.kill()

    def send(self, method, session=None, **params):
        self.last_id += 1
        message = {"id": self.last_id, "method": method, "params": params}
        if session:
            message["sessionId"] = session
        self.process.stdin.write(json.dumps(message).encode() + b"\0")
        self.process.stdin.flush()

    def call(self, method, session=None, **params):
        self.send(method, session, **params)
        while True:
            while b"\0" not in self.unread:
                self.unread += self.process.stdout.read1() or sys.exit("Chromium stopped")
            message, self.unread = self.unread.split(b"\0", 1)
            reply = json.loads(message)
            if reply.get("id") == self.last_id:
                return reply.get("result", {})

    def visit(self, address):
        problem = self.call("Page.navigate", self.tab, url=address).get("errorText")
        if problem:
            sys.exit(f"the page didn't open: {problem}")

    def wait_for(self, what, expression):
        deadline = time.monotonic() + 30
        while time.monotonic() < deadline:
            reply = self.call("Runtime.evaluate", self.tab, expression=expression, awaitPromise=True)
            if reply.get("result", {}).get("value") is True:
                return
            time.sleep(0.1)
        sys.exit(f"gave up waiting for {what}")

    def expect_text(self, text):
        self.wait_for(repr(text), f"document.body.innerText.includes({json.dumps(text)})")

    def click(self, label):
        self.wait_for(f"a button called {label!r}", f"""(() => {{
            const button = [...document.querySelectorAll("button")].find(
                it => (it.ariaLabel ?? it.innerText.trim()) == {json.dumps(label)});
            button?.click();
            return button != null;
        }})()""")


def use_at_the_lodge(browser):
    browser.wait_for(
        "the page to keep a copy of itself",
        "navigator.serviceWorker.getRegistration().then(it => it?.active?.state == 'activated')",
    )
    browser.click("The key")
    browser.click("Remove Tokay gecko")
    browser.expect_text("18 callers in the key")


def use_in_the_forest(browser):
    # These clicks have no pointer behind them, like a screen reader's, which no page test can make.
    browser.click("Tap the rhythm")
    browser.expect_text("1 tap")
    browser.click("Show me an example")
    browser.expect_text("The Bornean gibbon leads")
    browser.click("It rose")
    browser.expect_text("Probably the Bornean gibbon")
    browser.click("The key")
    browser.expect_text("18 callers in the key")

    # A picture that's added to site/public has to be listed in app.stet too.
    files = [file.relative_to(PUBLIC).as_posix() for file in PUBLIC.rglob("*") if file.is_file()]
    assert "forest.svg" in files
    for name in files:
        browser.wait_for(name, f"fetch({json.dumps(name)}).then(reply => reply.ok)")


def find_chromium():
    names = [os.environ.get("CHROME"), os.environ.get("CHROME_PATH"), "chromium", "google-chrome"]
    chromium = next((name for name in names if name and shutil.which(name)), None)
    if not chromium:
        sys.exit("this test needs Chromium, on the PATH or in CHROME_PATH")
    return chromium


def main():
    chromium = find_chromium()
    signal.signal(signal.SIGALRM, lambda *_: sys.exit("the test hung"))
    signal.alarm(120)
    host = functools.partial(Host, directory=os.environ["SITE"])
    with tempfile.TemporaryDirectory(ignore_cleanup_errors=True) as profile:
        with http.server.ThreadingHTTPServer(("127.0.0.1", 0), host) as server:
            address = f"http://127.0.0.1:{server.server_port}/"
            threading.Thread(target=server.serve_forever, daemon=True).start()
            with Browser(chromium, profile) as browser:
                browser.visit(address)
                use_at_the_lodge(browser)
            server.shutdown()

        with Browser(chromium, profile) as browser:
            browser.visit(address)
            use_in_the_forest(browser)


if __name__ == "__main__":
    main()
