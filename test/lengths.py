#!/usr/bin/env python3
"""Sees that no length of time, such as "1 h 15 min", is broken across lines.

A page test can measure only whole elements, so this drives a Chromium of its own.
"""
import sys

from chromium import open_site

WIDTHS = [320, 360, 414, 600, 780, 1024, 1220, 1440]

# These are clicked in turn. The timetables are of an offer, a miss and a miss with a shift.
PLACES = [
    "Show all 5 shifts", "Sapphire Tern, Fri 28 May", "Close", "Kittiwake, Sun 22 Aug", "Close",
    "Northern Lantern, Thu 17 Jun", "Close", "Ships' visits", "Application",
]

# Each length that's drawn, and how many lines it's on.
FIND_LENGTHS = r"""(() => {
  const found = []
  for (const element of document.body.querySelectorAll("*")) {
    for (const node of element.childNodes) {
      if (node.nodeType != Node.TEXT_NODE || !element.checkVisibility()) continue
      for (const match of node.data.matchAll(/\d+\s(h\s\d+\smin|h|min|minutes)\b/g)) {
        const range = new Range()
        range.setStart(node, match.index)
        range.setEnd(node, match.index + match[0].length)
        const tops = new Set([...range.getClientRects()].map(box => Math.round(box.top)))
        found.push({ text: match[0], within: node.data, lines: tops.size })
      }
    }
  }

  return found
})()"""


def main():
    faults = set()
    with open_site() as browser:
        for place in PLACES:
            browser.click(place)
            for width in WIDTHS:
                browser.call("Emulation.setDeviceMetricsOverride",
                             width=width, height=900, deviceScaleFactor=1, mobile=False)
                lengths = browser.run(FIND_LENGTHS)
                assert len(lengths) > 20, f"only {len(lengths)} lengths were found after {place}"
                for length in lengths:
                    if length["lines"] > 1:
                        faults.add(f"{length['text']} is broken at {width} px: {length['within']}")
                    if " " in length["text"]:
                        faults.add(f"{length['text']} could break at a space: {length['within']}")

    sys.exit("\n".join(sorted(faults)) or 0)


main()
