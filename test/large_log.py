#!/usr/bin/env python3
"""Runs the built program on a million files and two million log rows, and checks each row.

Its one option is --weekdays, which it passes on.
"""
import os
import random
import subprocess
import sys
import time
from datetime import date
from functools import cache
from pathlib import Path

OPTIONS = sys.argv[1:]
FILE_COUNT = 1_000_000
OLDEST = date(1985, 1, 1).toordinal()
FIRST, LAST = date(2027, 1, 1).toordinal(), date(2027, 3, 31).toordinal()


@cache
def text(day):
    return str(date.fromordinal(day))


def listed(day, ceiling):
    weekday = date.fromordinal(day).weekday()
    monday = day + 7 - weekday
    return text(monday if "--weekdays" in OPTIONS and weekday >= 5 and monday <= ceiling else day)


Path("exemptions").mkdir()
Path("exemptions/codes.csv").write_text(
    "code,rank,review_days,declassify_days,ceiling_days,repeat_days\n"
    "TOP,2,3650,9125,9125,1000\n"
    "LOW,1,3650,5000,5000,\n"
)

logged, outstanding, broken = [], [], []
with open("export.csv", "w") as export:
    export.write("file,origin,codes\n")
    for number in range(FILE_COUNT):
        file, origin = f"F-{number}", OLDEST + number % 10_007
        export.write(f"{file},{text(origin)},LOW;TOP\n")
        early, late, lapse = text(origin + 100), text(origin + 4000), origin + 9125
        if number % 10 == 0:
            logged += [f"{file},{early},reviewed", f"{file},{late},released"]
        elif number % 10 == 1:
            logged += [f"{file},{early},released", f"{file},{late},reviewed"]
            fault = f"with no review, before declassification on {text(lapse)}"
            broken.append(f"{number + 2} {file} TOP released on {early} {fault}")
        else:
            second = "lost" if number % 10 == 2 else "reviewed"
            logged += [f"{file},{late},reviewed", f"{file},{early},{second}"]
            # Each file lapses on its ceiling.
            outstanding.append(f"{listed(origin + 5000, lapse)} review {file} TOP")
            outstanding.append(f"{listed(lapse, lapse)} declassification {file} TOP")

random.Random(0).shuffle(logged)
Path("log.csv").write_text("file,date,action\n" + "\n".join(logged))
unused = [
    f'{line} {row.split(",")[0]} unknown action "lost"'
    for line, row in enumerate(logged, start=2)
    if row.endswith("lost")
]

outstanding.sort(key=lambda row: row[:10])
overdue = [row for row in outstanding if row[:10] < text(FIRST)]
due = [row for row in outstanding if text(FIRST) <= row[:10] <= text(LAST)]

window = ["--from", text(FIRST), "--to", text(LAST)]
command = [os.environ["PROGRAM"], "export.csv", "--exemptions", "exemptions", "--log", "log.csv"]
started = time.monotonic()
run = subprocess.run(command + window + OPTIONS, capture_output=True, text=True)
print(f"The command took {time.monotonic() - started:.0f} seconds.")
assert (run.returncode, run.stderr) == (1, ""), (run.returncode, run.stderr)


def files_in(rows):
    return f"{len({row.split()[2] for row in rows}):,} files"


expected = [
    (f"Overdue before {text(FIRST)}: {files_in(overdue)}", overdue),
    (f"Due from {text(FIRST)} to {text(LAST)}: {files_in(due)}", due),
    (f"Breaking the rules: {len(broken):,} files", broken),
    ("Rejected: 0 files", []),
    (f"Log rows not used: {len(unused):,} rows", unused),
]
for section, (heading, expected_rows) in zip(run.stdout.split("\n\n"), expected, strict=True):
    lines = section.splitlines()
    assert lines[0] == heading, (lines[0], heading)
    for row, expected_row in zip(lines[2:], expected_rows, strict=True):
        assert " ".join(row.split()) == expected_row, (row, expected_row)
