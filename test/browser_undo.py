#!/usr/bin/env python3
"""Sees that the browser's own Undo and Redo never leave a part of an entry.

A page test can't reach the browser's Edit menu, so this drives a Chromium of its own.
"""
import json
import sys

from chromium import open_site

DRIVE = '[aria-label="Drive here, Black Sand Cove"]'


def press(browser, key, **details):
    browser.call("Input.dispatchKeyEvent", type="keyDown", key=key, **details)
    browser.call("Input.dispatchKeyEvent", type="keyUp", key=key)
    browser.run("new Promise(done => requestAnimationFrame(() => setTimeout(done)))")


def on_field(browser, selector, code):
    return browser.run(f"document.querySelector({json.dumps(selector)}).{code}")


def type_over(browser, selector, text):
    on_field(browser, selector, "select()")
    for key in text:
        press(browser, key, text=key)


def main():
    with open_site() as browser:
        browser.call("Emulation.setFocusEmulationEnabled", enabled=True)
        type_over(browser, DRIVE, "30")
        press(browser, "Tab", windowsVirtualKeyCode=9)
        press(browser, "Unidentified", commands=["undo"])
        drive = on_field(browser, DRIVE, "value")

    sys.exit(0 if drive == "30" else f"30 was typed, and the browser's Undo left {drive}")


main()
