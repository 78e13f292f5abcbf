#!/usr/bin/env python3
"""Sees that the browser's own Undo and Redo change nothing. They'd leave a part of an entry.

A page test can't reach the browser's Edit menu, so this drives a Chromium of its own.
"""
import sys

from chromium import open_site

# Whatever can be typed in, so that a field that's added later is tried too.
FIELDS = "[...document.querySelectorAll('textarea, input:read-write:not([type=time])')]"

# What's been saved, and what each field shows.
STATE = """[
  Object.values(localStorage).filter(it => it.includes("vehicles")),
  [...document.querySelectorAll("input, textarea")].map(it => it.value),
]"""


def settle(browser):
    browser.run("new Promise(done => requestAnimationFrame(() => setTimeout(done)))")


def press(browser, key, **details):
    browser.call("Input.dispatchKeyEvent", type="keyDown", key=key, **details)
    browser.call("Input.dispatchKeyEvent", type="keyUp", key=key)
    settle(browser)


def type_over(browser, field, text):
    browser.run(f"{field}.focus(); {field}.select()")
    for key in text:
        press(browser, key, text=key)


def by_menu(browser, command):
    press(browser, "Unidentified", commands=[command])


# An extension may do this, and the page isn't asked first.
def by_script(browser, command):
    browser.run(f"document.execCommand('{command}')")
    settle(browser)


def by_key(browser, command):
    ctrl, shift = 2, 8
    key, modifiers = ("z", ctrl) if command == "undo" else ("Z", ctrl | shift)
    press(browser, key, code="KeyZ", windowsVirtualKeyCode=90, modifiers=modifiers)


def faults_of(browser, means, where):
    before = browser.run(STATE)
    assert before[0], "nothing has been saved"
    for command in ["undo", "undo", "redo"]:
        means(browser, command)
        if browser.run(STATE) != before:
            return [f"{command} {means.__name__} changes the form {where}"]
    return []


def main():
    faults = []
    with open_site() as browser:
        browser.call("Emulation.setFocusEmulationEnabled", enabled=True)
        for part in ["Tour", "Stops", "Vehicles"]:
            browser.click(part)
            count = browser.run(f"{FIELDS}.length")
            assert count >= 4, f"{part} has only {count} fields"
            for position in range(count):
                field = f"{FIELDS}[{position}]"
                for means in [by_menu, by_script]:
                    type_over(browser, field, "12" if means == by_menu else "34")
                    faults += faults_of(browser, means, f"in field {position} of {part}")
                    browser.run("document.activeElement.blur()")
                    faults += faults_of(browser, means, f"after field {position} of {part}")

        # A dialog keeps its keys from the page, and leaves them to the browser.
        type_over(browser, f"{FIELDS}[1]", "56")
        browser.click("Kittiwake, Fri 9 Jul")
        for means in [by_key, by_menu, by_script]:
            faults += faults_of(browser, means, "behind a dialog")

    sys.exit("\n".join(faults) or 0)


main()
