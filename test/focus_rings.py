#!/usr/bin/env python3
"""Sees that no focus ring is printed.

A page test can't read an element's styles, so this drives a Chromium of its own.
"""
import json
import sys

from chromium import open_site

# These are clicked in turn.
PLACES = ["Stops", "Departures", "Kittiwake, Fri 9 Jul", "Close", "Ships' visits", "Application"]
FOCUSABLE = "a, button, input, select, [tabindex]"

# Gives the keyboard's focus to each match, and lists those that then get an outline or a shadow. A
# ring may be drawn by an element's parent, or by its neighbor.
FIND_RINGS = """selector => {
  const ring = element => [null, "::before", "::after"].map(part => {
    const style = getComputedStyle(element, part)
    return `${style.outlineStyle} ${style.boxShadow}`
  })

  return [...document.querySelectorAll(selector)].filter(element => {
    const near = [element.parentElement, ...element.parentElement.children]
    document.activeElement.blur()
    const before = `${near.map(ring)}`
    element.focus({ focusVisible: true })
    return `${near.map(ring)}` != before
  }).map(element => element.cloneNode().outerHTML)
}"""


def rings_on(browser, media):
    browser.call("Emulation.setEmulatedMedia", media=media)
    return browser.run(f"({FIND_RINGS})({json.dumps(FOCUSABLE)})")


def main():
    faults = []
    with open_site() as browser:
        browser.call("Emulation.setFocusEmulationEnabled", enabled=True)

        # A ring that fades in wouldn't be there yet when it's looked for.
        browser.run("""const sheet = new CSSStyleSheet()
            sheet.replaceSync("* { transition: none !important }")
            document.adoptedStyleSheets.push(sheet)""")
        for place in PLACES:
            browser.click(place)
            faults += [f"{place} prints a ring around {it}" for it in rings_on(browser, "print")]
            assert rings_on(browser, "screen"), f"{place} has no focus rings on the screen"

    sys.exit("\n".join(faults) or 0)


main()
