#!/usr/bin/env python3
"""Changes the application in a real Chromium, kills that, and sees that the changes are still there.

Run it from the project's top. A page test can't kill its browser, so this drives one of its own.
"""
import subprocess
import sys
import tempfile
import time

sys.path.append("test")
from chromium import Browser, serve

STAY, DRIVE = "Stay, Ember Crater", "Drive back, to the pier"


def on_field(browser, label, code):
    return browser.run(f"document.querySelector('[aria-label=\"{label}\"]').{code}")


def enter(browser, label, text):
    on_field(browser, label, "select()")
    browser.call("Input.insertText", text=text)
    on_field(browser, label, "blur()")


def main():
    subprocess.run(["stet", "build"], check=True)
    address = serve("site/tmp/site")

    with tempfile.TemporaryDirectory(ignore_cleanup_errors=True) as profile:
        with Browser(profile, address) as browser:
            # Chromium writes the first change to disk in 5 seconds, and waits longer with the next.
            for label, text in [(STAY, "77"), (DRIVE, "33")]:
                enter(browser, label, text)
                time.sleep(8)

        with Browser(profile, address) as browser:
            found = [on_field(browser, label, "value") for label in (STAY, DRIVE)]

    print(f"77 and 33 were entered, and after the kill the form has {found[0]} and {found[1]}")
    sys.exit(0 if found == ["77", "33"] else 1)


main()
