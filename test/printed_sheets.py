#!/usr/bin/env python3
"""Prints records to real PDFs, and checks that a sheet which is found loose can't mislead."""
import os
import re
import sys

sys.dont_write_bytecode = True
from helpers.chromium import open_tab
from helpers.pdf_text import sheets

A4, LETTER = (8.27, 11.69), (8.5, 11)
WELD_TITLE = re.compile(r"(J\d+ )?(First weld|Repair \d+)(?= Accepted| Failed| Needs inspection)")
GIRDER_WELDS = [
    "J1 First weld", "J2 First weld", "J3 First weld", "J3 Repair 1", "J3 Repair 2",
    "J4 First weld", "J5 First weld", "J6 First weld",
]


def check(printed, mark, welds):
    titles = []
    for number, lines in enumerate(printed, 1):
        text = "\n".join(lines)
        assert mark in text, f"sheet {number} doesn't name {mark}:\n{text}"
        assert re.findall(r"Sheet \d+ of \d+", text) == [f"Sheet {number} of {len(printed)}"], text
        titles += [title[0] for title in map(WELD_TITLE.match, lines) if title]
    assert titles == welds, titles


with open_tab(os.environ["SITE"]) as tab:
    tab.visit("/beams/2/record", "#j6-0 .figure")
    for paper in [A4, LETTER]:
        check(sheets(tab.pdf(*paper)), "G-204", GIRDER_WELDS)
