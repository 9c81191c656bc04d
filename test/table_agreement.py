#!/usr/bin/env python3
"""Checks that the command and the Python module read the exemption table in the same way.

Each has its own parser. A breach in the report shows both readings: its date is the module's, and
its ceiling is the command's.
"""
import itertools
import os
import random
import re
import subprocess
import tempfile
import unittest
from concurrent.futures import ThreadPoolExecutor
from datetime import date
from pathlib import Path

COLUMNS = ["code", "rank", "review_days", "declassify_days", "ceiling_days"]
ORIGIN = date(2000, 1, 1)

# A table may have only one code from each of these.
LOOK_ALIKES = [
    ["A", "A\u00a0", "\ufeffA"],
    ["A B", "A\nB", "A\rB", "A\u2028B"],
    ["\u00e9", "e\u0301"],
]


def quoted(cell):
    return '"' + cell.replace('"', '""') + '"'


def plain_csv(rows):
    return "".join(",".join(quoted(str(cell)) for cell in row) + "\n" for row in rows)


def run(table, codes):
    """Runs the program on an export that has one file for each code."""
    export = [["file", "origin", "codes"]] + [[f"F{at}", ORIGIN, c] for at, c in enumerate(codes)]
    with tempfile.TemporaryDirectory(dir=".") as folder:
        Path(folder, "table").mkdir()
        Path(folder, "table/codes.csv").write_bytes(table.encode())
        Path(folder, "export.csv").write_bytes(plain_csv(export).encode())
        command = [os.environ["PROGRAM"], "export.csv", "--exemptions", "table"]
        window = ["--from", "2000-01-01", "--to", "2000-01-01"]
        return subprocess.run(command + window, cwd=folder, capture_output=True, encoding="utf-8")


def days_in(pattern, report):
    """Returns each date that the pattern finds, as days from the origin."""
    return [(date.fromisoformat(text) - ORIGIN).days for text in re.findall(pattern, report)]


def in_parallel(function, items):
    with ThreadPoolExecutor(4) as pool:
        return list(pool.map(function, items))


def ceiling_in(cell):
    """Returns the number that the command reads in a cell, or None if it refuses the cell."""
    outcome = run(plain_csv([COLUMNS, ["A", 1, 0, 99_999, cell]]), ["A"])
    refusal = "ceiling_days: (is empty, but )?must be a whole number"
    if outcome.returncode == 2 and re.search(refusal, outcome.stderr):
        return None
    [days] = days_in(r"ceiling of A, (\S+)", outcome.stdout)
    return days


def periods_in(cells):
    """Returns the number that the module reads in each cell, or None if it refuses the cell."""
    rows = [[f"C{at}", 1, cell, -1, 99_999] for at, cell in enumerate(cells)]
    report = run(plain_csv([COLUMNS, *rows]), [row[0] for row in rows]).stdout

    def period(code):
        if f"review_days of code '{code}' isn't a whole number" in report:
            return None
        [days] = days_in(rf" {code} +review on (\S+) is after", report)
        return days

    return [period(row[0]) for row in rows]


def awkward_table(rng):
    """Returns a valid table with an odd layout, and its rows."""
    codes = ["a", "A,B", 'A"B', '"', "A\r\nB", "#A", "A\\", "'A'", "code", "1", "01"]
    codes += map(rng.choice, LOOK_ALIKES)
    blank_notes = ["", " ", "\r", "\0", "\x0c\x85"]
    notes = blank_notes + ["a, b", '""', "\nZ,1,2,3,4\n", "\\", "x" * 200_000]
    rows = [
        {
            "code": code,
            "rank": rng.randrange(5),
            "ceiling_days": rng.randrange(1000),
            "declassify_days": rng.randrange(1000, 2000),
            "review_days": rng.randrange(2000, 3000),
        }
        for code in rng.sample(codes, rng.randrange(1, 8))
    ]

    def line(cells):
        must_quote = [re.search('[",\r\n]', cell) or rng.random() < 0.3 for cell in cells]
        text = ",".join(quoted(cell) if must else cell for cell, must in zip(cells, must_quote))
        return text + rng.choice(["\n", "\r\n", "\n\n", "\r\n\r\n"])

    def cell_in(row, column):
        return str(row.get(column, rng.choice(notes if column else blank_notes)))

    columns = COLUMNS + rng.sample(["note", "", "", "Code", "review_days "], rng.randrange(4))
    rng.shuffle(columns)
    text = rng.choice(["", "\ufeff"]) + rng.choice(["", "\n"]) + line(columns)
    for row in rows:
        if rng.random() < 0.2:
            text += line([""] * len(columns))
        text += line([cell_in(row, column) for column in columns])

    return rng.choice([text, text.rstrip("\r\n")]), rows


class Agreement(unittest.TestCase):
    maxDiff = None

    def test_a_number_is_spelled_in_the_same_ways(self):
        cells = ["1_0", "1e1", "0x10", "1,000", "1 0", "10.00", "10.5", "10.01", "1.0.0", "nan"]
        cells += ["١٠", "１０", "10\u00a0", "10\n", "\r10", "\x0b10", "\x0c10", "10\0", "\t10\t"]
        cells += ["-0", "-0.0", "-.0", "+-0", " +10.0 ", "0" * 5000 + "1", "1." + "0" * 5000]
        # A ceiling can't be negative, so these have no minus sign.
        for size in range(4):
            cells += map("".join, itertools.product("01.+ ", repeat=size))
        for whole, zeros in itertools.product(["", "0", "9", "+90", " 900", "9000"], range(7)):
            cells += [f"{whole}.{'0' * zeros}", f"{whole}.{'0' * zeros} "]

        readings = zip(cells, in_parallel(ceiling_in, cells), periods_in(cells), strict=True)
        self.assertEqual([(cell[:20], a, b) for cell, a, b in readings if a != b], [])

    def test_a_number_with_grouped_digits_is_never_taken_for_another(self):
        # The parsers could agree and both be wrong, so this starts from the number that was meant.
        numbers = [1000, 1825, 9000, 9100, 10_000, 18_250, 90_000]
        separators = [",", ".", " ", "'", "_", "\u00a0", "\u202f", "\u066c"]
        written = [
            (f"{number:,}".replace(",", separator) + fraction, number)
            for number, separator, fraction in itertools.product(numbers, separators, ["", ".00"])
        ]

        cells = [cell for cell, _ in written]
        for readings in (in_parallel(ceiling_in, cells), periods_in(cells)):
            pairs = zip(written, readings, strict=True)
            misread = [(cell, days) for (cell, meant), days in pairs if days not in (meant, None)]
            self.assertEqual(misread, [])

    def test_each_code_gets_its_own_row_whatever_the_layout(self):
        tables = [awkward_table(random.Random(seed)) for seed in range(100)]
        outcomes = in_parallel(lambda t: run(t[0], [row["code"] for row in t[1]]), tables)
        patterns = {
            "review_days": r"review on (\S+) is after",
            "declassify_days": r"declassification on (\S+) is past",
            "ceiling_days": r"declassification on \S+ is past the ceiling of .*, (\S+)",
        }
        for seed, ((_, rows), outcome) in enumerate(zip(tables, outcomes)):
            self.assertEqual((outcome.returncode, outcome.stderr), (1, ""), f"seed {seed}")
            for column, pattern in patterns.items():
                expected = [row[column] for row in rows]
                self.assertEqual(days_in(pattern, outcome.stdout), expected, f"seed {seed}")

    def test_a_heading_that_the_module_would_miss_gives_no_report(self):
        for heading in ("Repeat Days", " repeat_days", "repeat_days\t"):
            outcome = run(plain_csv([COLUMNS + [heading], ["A", 1, 1, 2, 3, 1]]), ["A"])
            self.assertEqual((outcome.returncode, outcome.stdout), (2, ""), heading)
            self.assertIn("has to be exactly repeat_days", outcome.stderr)

    def test_two_codes_that_look_the_same_give_no_report(self):
        for codes in itertools.chain(*(itertools.combinations(same, 2) for same in LOOK_ALIKES)):
            outcome = run(plain_csv([COLUMNS] + [[code, 1, 1, 2, 3] for code in codes]), codes)
            self.assertEqual((outcome.returncode, outcome.stdout), (2, ""), codes)
            self.assertIn("is listed twice", outcome.stderr)

    def test_a_table_that_only_the_module_refuses_gives_no_report(self):
        outcome = run("code,rank,ceiling_days\nA,1,5\n", ["A"])
        self.assertEqual((outcome.returncode, outcome.stdout), (2, ""))
        self.assertIn("codes.csv has no column review_days", outcome.stderr)


unittest.main()
