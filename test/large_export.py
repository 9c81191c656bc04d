#!/usr/bin/env python3
"""Runs the built program on a large export, and checks each row of the report."""
import os
import subprocess
import sys
from datetime import date, timedelta
from pathlib import Path

FILE_COUNT = int(sys.argv[1]) if len(sys.argv) > 1 else 100_000
FIRST, LAST = date(2027, 1, 1), date(2027, 3, 31)

Path("exemptions").mkdir()
Path("exemptions/codes.csv").write_text(
    "code,rank,review_days,declassify_days,ceiling_days\n"
    "TOP,2,3650,9125,9125\n"
    "LONG,1,3650,9126,20000\n"
)

due, broken, rejected = [], [], []
with open("export.csv", "w") as export:
    export.write("file,origin,codes\n")
    for number in range(FILE_COUNT):
        origin = date(1990, 1, 1) + timedelta(number % 13_001)
        codes = {0: "TOP;LONG", 1: "TOP;NEW"}.get(number % 10, "TOP")
        export.write(f"F-{number},{origin},{codes}\n")
        file, line = f"F-{number}", number + 2
        if codes == "TOP;NEW":
            rejected.append(f'{line} {file} unknown code "NEW" at position 2')
        elif codes == "TOP;LONG":
            release, ceiling = origin + timedelta(9126), origin + timedelta(9125)
            problem = f"declassification on {release} is past the ceiling of TOP, {ceiling}"
            broken.append(f"{line} {file} LONG {problem}")
        else:
            for event, days in (("review", 3650), ("declassification", 9125)):
                if FIRST <= origin + timedelta(days) <= LAST:
                    due.append(f"{origin + timedelta(days)} {event} {file} TOP")

due.sort(key=lambda row: row.split()[0])

window = ["--from", str(FIRST), "--to", str(LAST)]
command = [os.environ["PROGRAM"], "export.csv", "--exemptions", "exemptions", *window]
run = subprocess.run(command, capture_output=True, text=True)
assert (run.returncode, run.stderr) == (1, ""), (run.returncode, run.stderr)

sections = [section.splitlines() for section in run.stdout.split("\n\n")]
expected = [
    (f"Due from {FIRST} to {LAST}", due),
    ("Breaking the rules", broken),
    ("Rejected", rejected),
]
for (heading, _columns, *rows), (title, expected_rows) in zip(sections, expected, strict=True):
    assert heading == f"{title}: {len(expected_rows):,} files", heading
    for row, expected_row in zip(rows, expected_rows, strict=True):
        assert " ".join(row.split()) == expected_row, (row, expected_row)

# A report that's lost mustn't pass for one that was delivered.
with open("/dev/full", "w") as full_disk:
    run = subprocess.run(command, stdout=full_disk, stderr=subprocess.PIPE, text=True)
assert run.returncode == 2 and "the report is incomplete" in run.stderr, run
