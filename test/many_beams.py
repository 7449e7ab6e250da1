#!/usr/bin/env python3
"""Fills a real browser's storage with the first version's records, deletes one and updates one."""
import json
import os
import pathlib
import sys

sys.dont_write_bytecode = True
from helpers.chromium import open_tab

BEAMS = 1440
KEY = "stet-account/:unsent/records"
GIRDER = json.loads(pathlib.Path("site/src/rules/first_version.json").read_text())["beams"][1][1]
RESULTS = ["Needs repair: 2", "Needs inspection: 1", "Not welded: 1", "Accepted: 3"]


def records(ids):
    beams = [[id, {**GIRDER, "piece": {**GIRDER["piece"], "mark": f"G-{id}"}}] for id in ids]
    return {"beams": beams, "next_id": BEAMS + 1}


with open_tab(os.environ["SITE"]) as tab:
    tab.visit("/procedures", "table")
    text = json.dumps(records(range(1, BEAMS + 1)), separators=",:", ensure_ascii=False)
    tab.run(f"localStorage.setItem('{KEY}', {json.dumps(text)})")
    tab.visit("/beams/700", ".row-link")
    for label in ["More", "Delete this record", "Delete"]:
        tab.click(label)
    tab.wait_for("article h2")

    tab.visit("/procedures", "table")
    tab.visit("/", "article h2")
    left = [id for id in range(1, BEAMS + 1) if id != 700]
    shown = tab.run("""[...document.querySelectorAll("article")]
        .map(card => [...card.querySelectorAll("h2, .badge")].map(it => it.textContent))""")
    assert shown == [[f"G-{id}", *RESULTS] for id in reversed(left)], shown[:3]
    assert json.loads(tab.run(f"localStorage.getItem('{KEY}')")) == records(left)

    tab.visit("/due", ".row-link")
    tab.wait_until("document.querySelectorAll('.row-link').length >= 10")
    due = tab.run("[...document.querySelectorAll('.row-link')].map(it => it.textContent)")
    assert due == [f"G-{id} J3" for id in left[:len(due)]], due  # Only the rows in sight are drawn.

    expected = records(left)
    beam = expected["beams"][1000][1]
    beam["piece"]["project"] = "North bridge"
    tab.visit("/", "article h2")
    for answer in ["Cancel", "Update"]:  # The same file can be chosen twice.
        tab.choose_file(json.dumps(beam))
        tab.click(answer)
        tab.wait_until("!document.querySelector('dialog[open]')")
    tab.wait_until("location.pathname == '/beams/1002'")
    assert json.loads(tab.run(f"localStorage.getItem('{KEY}')")) == expected
