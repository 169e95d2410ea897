#!/usr/bin/env python3
"""Taps in Chromium while the page and the editor outgrow the window, and watches the pad's place.

A page test has no scrollbars, so only this shows that one which comes or goes doesn't shift the pad.
"""
import os
import sys

sys.dont_write_bytecode = True
import chromium

# It's true if the pad never moved, though the box that it scrolls in did and didn't overflow.
STAYS = """(async (id, selector) => {
    const pad = document.getElementById(id), box = document.querySelector(selector);
    const places = new Set(), overflows = new Set();
    const look = () => {
        places.add(JSON.stringify(pad.getBoundingClientRect()));
        overflows.add(box.scrollHeight > box.clientHeight);
    };
    await Promise.all(box.getAnimations().map(it => it.finished));
    look();
    for (let tap = 0; tap < 7; tap++) {
        const press = new KeyboardEvent("keydown", {key: " ", bubbles: true, cancelable: true});
        Object.defineProperty(press, "timeStamp", {value: 400 * tap});
        pad.dispatchEvent(press);
        await new Promise(done => requestAnimationFrame(() => setTimeout(done)));
        look();
    }
    return places.size == 1 && overflows.size == 2 || [...places, ...overflows].join();
})"""


def expect_pad_to_stay(browser, pad, box):
    seen = browser.value_of(f"{STAYS}({pad!r}, {box!r})")
    if seen is not True:
        sys.exit(f"in {box}, the pad moved or no scrollbar came: {seen}")


def main():
    chromium.limit_time(120)
    with chromium.browser_for(os.environ["SITE"]) as (browser, address):
        browser.resize(1400, 1200)
        browser.visit(address)
        browser.wait_for("the page to start", "navigator.serviceWorker.ready.then(() => true)")
        expect_pad_to_stay(browser, "pad", "html")

        # The form just fits, until it warns of lookalikes.
        browser.resize(700, 2000)
        browser.click("The key")
        browser.click("Add a caller")
        browser.expect_text("Scientific name")
        browser.resize(700, browser.value_of("document.querySelector('.editor').offsetHeight") + 120)
        expect_pad_to_stay(browser, "pattern-pad", ".editor")


main()
