#!/usr/bin/env python3
"""Opens the built site once in Chromium, stops both the server and the browser, and opens it again.

A page test has no service worker, so only this shows that the page really works with no signal.
"""
import json
import os
import sys
from pathlib import Path

sys.dont_write_bytecode = True
import chromium

PUBLIC = Path("site/public")


def use_at_the_lodge(browser):
    browser.wait_for(
        "the page to keep a copy of itself",
        "navigator.serviceWorker.getRegistration().then(it => it?.active?.state == 'activated')",
    )
    browser.click("The key")
    browser.click("Remove Tokay gecko")
    browser.expect_text("18 callers in the key")


def use_in_the_forest(browser):
    # These clicks have no pointer behind them, like a screen reader's, which no page test can make.
    browser.click("Tap the rhythm")
    browser.expect_text("1 tap")
    browser.click("Show me an example")
    browser.expect_text("The Bornean gibbon leads")
    browser.click("It rose")
    browser.expect_text("Probably the Bornean gibbon")
    browser.click("The key")
    browser.expect_text("18 callers in the key")

    # A picture that's added to site/public has to be listed in app.stet too.
    files = [file.relative_to(PUBLIC).as_posix() for file in PUBLIC.rglob("*") if file.is_file()]
    assert "forest.svg" in files
    for name in files:
        browser.wait_for(name, f"fetch({json.dumps(name)}).then(reply => reply.ok)")


def main():
    chromium.limit_time(120)
    with chromium.new_profile() as profile:
        with chromium.serving(os.environ["SITE"]) as address, chromium.Browser(profile) as browser:
            browser.visit(address)
            use_at_the_lodge(browser)

        with chromium.Browser(profile) as browser:
            browser.visit(address)
            use_in_the_forest(browser)


main()
