#!/usr/bin/env python3
"""Plants each mistake in mistakes.txt, alone, in a copy of the project, and sees that it's caught.

Usage: slow/plant_mistakes.py [WORD...], to plant only those with one of the words in their title.
"""
import pathlib
import shutil
import subprocess
import sys
import tempfile

PROJECT = pathlib.Path(__file__).resolve().parent.parent


def read_mistakes():
    text = (PROJECT / "slow/mistakes.txt").read_text()
    for block in text.strip().split("\n\n"):
        if not block.startswith("#"):
            title, *lines = block.split("\n")
            yield dict((line.strip().split(": ", 1) for line in lines), title=title)


def verdict(copy, check):
    """The line on which stet sums up a proof or a file's tests."""
    command = ["prove"] if check == "proof" else ["test", f"site/src/{check}"]
    run = subprocess.run(["stet", *command], cwd=copy, capture_output=True, text=True)
    lines = (run.stdout + run.stderr).splitlines()
    return next((line for line in lines if line.startswith(f"{command[0]}: ")), lines[-1])


def verdict_with(mistake, copy):
    path = copy / "site/src" / mistake["in"]
    source = path.read_text()
    if source.count(mistake["change"]) != 1:
        return "the text to change isn't there exactly once"
    needed = f"import {mistake['import']}\n" if "import" in mistake else ""
    path.write_text(needed + source.replace(mistake["change"], mistake["to"]))
    said = verdict(copy, mistake["caught by"])
    path.write_text(source)
    return said


def is_caught(said):
    """A mistake that doesn't compile, or only raises the notice about saved data, doesn't count."""
    return (said.startswith("test: FAILED at") and " failed, " in said) or "n't proved" in said


def main(words):
    mistakes = [it for it in read_mistakes() if not words or any(w in it["title"] for w in words)]
    missed = 0
    with tempfile.TemporaryDirectory() as folder:
        copy = pathlib.Path(folder, "project")
        shutil.copytree(PROJECT, copy, ignore=shutil.ignore_patterns(".git", "tmp", "out", "dist*"))
        for check in sorted({it["caught by"] for it in mistakes}):
            said = verdict(copy, check)
            if not said.endswith(": passed."):
                sys.exit(f"{check} fails with nothing planted: {said}")

        for mistake in mistakes:
            said = verdict_with(mistake, copy)
            missed += not is_caught(said)
            print("caught" if is_caught(said) else "MISSED", mistake["title"])
            print("      ", said, flush=True)

    print(f"{len(mistakes) - missed} of {len(mistakes)} were caught.")
    sys.exit(1 if missed or not mistakes else 0)


main(sys.argv[1:])
