#!/usr/bin/env python3
"""Runs the built program on a large export, and counts the files that it lists."""
import os
import subprocess
import sys
from datetime import date, timedelta
from pathlib import Path

FILE_COUNT = int(sys.argv[1]) if len(sys.argv) > 1 else 100_000
FIRST, LAST = date(2027, 1, 1), date(2027, 3, 31)

Path("exemptions").mkdir()
Path("exemptions/codes.csv").write_text(
    "code,rank,review_days,declassify_days,ceiling_days\n"
    "TOP,2,3650,9125,9125\n"
    "LONG,1,3650,9126,20000\n"
)

due = 0
with open("export.csv", "w") as export:
    export.write("file,origin,codes\n")
    for number in range(FILE_COUNT):
        origin = date(1990, 1, 1) + timedelta(number % 13_001)
        codes = {0: "TOP;LONG", 1: "TOP;NEW"}.get(number % 10, "TOP")
        export.write(f"F-{number},{origin},{codes}\n")
        if codes == "TOP":
            due += any(FIRST <= origin + timedelta(days) <= LAST for days in (3650, 9125))

window = ["--from", str(FIRST), "--to", str(LAST)]
run = subprocess.run(
    [os.environ["PROGRAM"], "export.csv", "--exemptions", "exemptions", *window],
    capture_output=True,
    text=True,
)
assert (run.returncode, run.stderr) == (1, ""), (run.returncode, run.stderr)

sections = [section.splitlines() for section in run.stdout.split("\n\n")]
found = [(heading, len(rows)) for heading, _columns, *rows in sections]
tenth = FILE_COUNT // 10
assert found == [
    (f"Due from {FIRST} to {LAST}: {due:,} files", due),
    (f"Breaking the rules: {tenth:,} files", tenth),
    (f"Rejected: {tenth:,} files", tenth),
], found
