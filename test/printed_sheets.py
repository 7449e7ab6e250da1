#!/usr/bin/env python3
"""Prints records to real PDFs, and checks that a sheet which is found loose can't mislead."""
import json
import os
import re
import sys

sys.dont_write_bytecode = True
from helpers.chromium import open_tab
from helpers.pdf_text import sheets

A4, LETTER = (8.27, 11.69), (8.5, 11)
WELD_TITLE = re.compile(r"(J\d+ )?(First weld|Repair \d+)(?= Accepted| Failed| Needs inspection)")
WELD_LINE = re.compile(r"Welded on|^\d+ \d+ \d+\.\d \d+|covers this joint|inspection by|Owes:")
GIRDER_WELDS = [
    "J1 First weld", "J2 First weld", "J3 First weld", "J3 Repair 1", "J3 Repair 2",
    "J4 First weld", "J5 First weld", "J6 First weld",
]


def check(printed, mark, welds):
    """Each sheet has its mark and number, and each line of a weld is under that weld's title."""
    titles = []
    for number, lines in enumerate(printed, 1):
        text = "\n".join(lines)
        assert mark in text, f"sheet {number} doesn't name {mark}:\n{text}"
        assert re.findall(r"Sheet \d+ of \d+", text) == [f"Sheet {number} of {len(printed)}"], text
        has_title = False
        for line in lines:
            if title := WELD_TITLE.match(line):
                has_title = True
                titles += [] if titles[-1:] == [title[0]] else [title[0]]
            assert has_title or not WELD_LINE.search(line), f"sheet {number} has no joint:\n{text}"
    assert titles == welds, titles


def check_plans(printed, count):
    """Each plan is on the same sheet as its joint's heading."""
    for lines in printed:
        parts = re.findall(r"from the left end|Inspection plan:", " ".join(lines))
        assert parts == ["from the left end", "Inspection plan:"] * (len(parts) // 2), lines
    assert str(printed).count("Inspection plan:") == count


def long_beam(mark):
    """Its first weld's passes run over several sheets, and so do its second's inspections."""
    def joint(passes, inspections):
        weld = {"extent": "whole", "procedure": "wps_101", "welder": "okafor", "day": "2026-01-05",
                "position": "flat", "passes": [{"current": 250, "voltage": 28, "speed": 300}] * passes}
        inspection = {"inspector": "Mei Lin", "day": "2026-01-05", "method": "visual",
                      "verdict": "accepted", "note": ""}
        return {"setup": {"detail": "stiffener", "distance": 0, "plates": {"first": 12, "second": 20},
                          "plan": {"methods": ["visual"], "wait": 1}},
                "attempts": [{"stet_version": 2, "weld": weld, "inspections": [inspection] * inspections}]}

    return {"piece": {"mark": mark, "project": "", "section": "", "length": 6000},
            "joints": [[1, joint(150, 1)], [2, joint(1, 80)], [3, joint(1, 1)]], "next_number": 4}


def open_file(tab, beam):
    tab.visit("/", "input[type=file]")
    tab.run(f"""{{
        const chosen = new DataTransfer(), field = document.querySelector("input[type=file]")
        chosen.items.add(new File([{json.dumps(json.dumps(beam))}], "record.json"))
        field.files = chosen.files
        field.dispatchEvent(new Event("change", {{bubbles: true}}))
    }}""")
    tab.wait_for(".row-link")


def follow(tab, address, selector):
    tab.run(f"document.querySelector(\"a[href='{address}']:not(svg *)\").click()")
    tab.wait_for(selector)


with open_tab(os.environ["SITE"]) as tab:
    tab.visit("/beams/2/record", "#j6-0 .figure")
    for paper in [A4, LETTER, LETTER[::-1]] + [(8.27, height) for height in range(4, 15)]:
        printed = sheets(tab.pdf(*paper))
        check(printed, "G-204", GIRDER_WELDS)
        check_plans(printed, 7)
        assert "Owes: Ultrasonic. First day that counts: Jan 6, 2027." in str(printed)

    # A beam's other screens can be printed too, and a screen that's about no beam names none.
    follow(tab, "/beams/2", "a[href='/beams/2/record']")
    check(sheets(tab.pdf(8.27, 4)), "G-204", [])
    follow(tab, "/beams/2/joints/3", "#j3-2 form")
    check(sheets(tab.pdf(*A4)), "G-204", GIRDER_WELDS[2:5])
    follow(tab, "/welders", "a[href='/welders'][aria-current]")
    assert "G-204" not in str(sheets(tab.pdf(*A4)))

    mark = 'Å-7 "north" \\41; }'
    open_file(tab, long_beam(mark))
    follow(tab, "/beams/3/record", "#j3-0 .figure")
    for paper in [A4, LETTER]:
        printed = sheets(tab.pdf(*paper))
        check(printed, mark, ["J1 First weld", "J2 First weld", "J3 First weld"])
        assert (str(printed).count("250 28.0 300"), str(printed).count("inspection by")) == (152, 82)
        assert str(printed).count("Too early to count") == 82
        assert str(printed).count("Inspection plan: Visual, with a wait of 1 day.") == 3
