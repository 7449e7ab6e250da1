#!/usr/bin/env python3
"""Reads each badge's colors in a real browser, and compares them with those of a joint's status."""
import json
import os
import sys

sys.dont_write_bytecode = True
from helpers.chromium import open_tab

LOOKS_LIKE = {
    "No joints yet": "Not welded",
    "Not yet valid": "Not welded",
    "Waiting": "Needs inspection",
    "Valid": "Accepted",
    "Expired": "Needs repair",
}

# On this day one qualification hasn't begun and one has ended, and G-204's J3 is still waiting.
SET_CLOCK = """{
    const now = Date.now, ahead = Date.parse("2026-11-30T12:00Z") - now();
    Date.now = () => now() + ahead;
}"""
READ_BADGES = """Object.fromEntries([...document.querySelectorAll(".badge")].map(badge => {
    const style = getComputedStyle(badge);
    return [badge.textContent, [style.color, style.backgroundColor]];
}))"""
EMPTY_BEAM = {"piece": {"mark": "P-1", "project": "", "section": "", "length": 8000},
              "joints": [], "next_number": 1}

with open_tab(os.environ["SITE"]) as tab:
    tab.call("Page.enable")
    tab.call("Page.addScriptToEvaluateOnNewDocument", source=SET_CLOCK)
    colors = {}
    for address, selector in [("/beams/2", ".trail"), ("/welders", ".period"), ("/due", ".row-link")]:
        tab.visit(address, selector)
        colors |= tab.run(READ_BADGES)

    records = json.dumps({"beams": [[1, EMPTY_BEAM]], "next_id": 2})
    tab.run(f"localStorage.setItem('stet-account/:unsent/records', {json.dumps(records)})")
    tab.visit("/", "article .badge")
    colors |= tab.run(READ_BADGES)

    assert len({tuple(colors[status]) for status in LOOKS_LIKE.values()}) == 4, colors
    for badge, status in LOOKS_LIKE.items():
        assert colors[badge] == colors[status], (badge, colors[badge], status, colors[status])
