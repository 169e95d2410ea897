#!/usr/bin/env python3
"""Taps in Chromium while the page and the editor outgrow the window, and watches the pad's place.

A page test has no scrollbars, so only this shows that one which comes or goes doesn't shift the pad.
"""
import functools
import http.server
import os
import signal
import sys
import tempfile
import threading

sys.dont_write_bytecode = True
from offline import Browser, Host, find_chromium

# It's true if the pad never moved, though the box that it scrolls in did and didn't overflow.
STAYS = """(async (id, selector) => {
    const pad = document.getElementById(id), box = document.querySelector(selector);
    const places = new Set(), overflows = new Set();
    const look = () => {
        places.add(JSON.stringify(pad.getBoundingClientRect()));
        overflows.add(box.scrollHeight > box.clientHeight);
    };
    await Promise.all(box.getAnimations().map(it => it.finished));
    look();
    for (let tap = 0; tap < 7; tap++) {
        const press = new KeyboardEvent("keydown", {key: " ", bubbles: true, cancelable: true});
        Object.defineProperty(press, "timeStamp", {value: 400 * tap});
        pad.dispatchEvent(press);
        await new Promise(done => requestAnimationFrame(() => setTimeout(done)));
        look();
    }
    return places.size == 1 && overflows.size == 2 || [...places, ...overflows].join();
})"""


def resize(browser, width, height):
    browser.call("Emulation.setDeviceMetricsOverride", browser.tab,
                 width=width, height=height, deviceScaleFactor=1, mobile=False)


def value_of(browser, expression):
    reply = browser.call("Runtime.evaluate", browser.tab, expression=expression, awaitPromise=True)
    return reply["result"].get("value")


def expect_pad_to_stay(browser, pad, box):
    seen = value_of(browser, f"{STAYS}({pad!r}, {box!r})")
    if seen is not True:
        sys.exit(f"in {box}, the pad moved or no scrollbar came: {seen}")


def main():
    signal.signal(signal.SIGALRM, lambda *_: sys.exit("the test hung"))
    signal.alarm(120)
    host = functools.partial(Host, directory=os.environ["SITE"])
    with tempfile.TemporaryDirectory(ignore_cleanup_errors=True) as profile:
        with http.server.ThreadingHTTPServer(("127.0.0.1", 0), host) as server:
            threading.Thread(target=server.serve_forever, daemon=True).start()
            with Browser(find_chromium(), profile) as browser:
                resize(browser, 1400, 1200)
                browser.visit(f"http://127.0.0.1:{server.server_port}/")
                browser.wait_for("the page to start", "navigator.serviceWorker.ready.then(() => true)")
                expect_pad_to_stay(browser, "pad", "html")

                # The form just fits, until it warns of lookalikes.
                resize(browser, 700, 2000)
                browser.click("The key")
                browser.click("Add a caller")
                browser.expect_text("Scientific name")
                resize(browser, 700, value_of(browser, "document.querySelector('.editor').offsetHeight") + 120)
                expect_pad_to_stay(browser, "pattern-pad", ".editor")
            server.shutdown()


main()
