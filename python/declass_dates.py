"""Computes a classified file's review and declassification dates from its exemption codes.

Dates are whole day numbers and periods are counts of days, so no calendar is involved. The dates
follow the exemption table as it's written. Whether they obey the office's rules is for the caller
to check.
"""
import csv
import functools
import io
import os
import re
from collections import namedtuple

TABLE_FILE = "codes.csv"

# A whole number, as the command reads one in the table's other columns: ASCII digits, which may
# have a sign and a fraction of zero. int() alone would take "1_0" for 10, and refuse "10.0".
# The fraction can't be exactly three zeros, since "9.000" often means nine thousand.
WHOLE_NUMBER = re.compile(r"([+-]?)(?=[0-9.])([0-9]*)(?:\.(?!000$)0+)?")

# What may stand on either side of a number.
PADDING = " \t"

# A day number, and the exemption code that produced it.
Deadline = namedtuple("Deadline", "day code")
Dates = namedtuple("Dates", "review declassification")


class UnknownCode(ValueError):
    """A code that isn't in the table. Its position in the file's codes counts from 1."""

    def __init__(self, text, position):
        super().__init__(f"unknown code {text!r} at position {position}")
        self.text = text
        self.position = position


def load_table(folder):
    """Reads the exemption table in `folder`, and returns its rows by code."""
    return parse_table(read_table_text(folder))


def read_table_text(folder):
    """Returns the exemption table in `folder`, exactly as it's written."""
    with open(os.path.join(folder, TABLE_FILE), encoding="utf-8", newline="") as file:
        return file.read()


def parse_table(text):
    """Returns the rows of an exemption table by code."""
    lines = io.StringIO(text.removeprefix("\ufeff"), newline="")

    # A spreadsheet saves a blank row as a line of commas.
    rows = [cells for cells in csv.reader(lines) if any(cells)]

    columns = rows[0] if rows else []
    for column in ("code", "review_days", "declassify_days"):
        if column not in columns:
            raise ValueError(f"{TABLE_FILE} has no column {column}")

    table = {}
    for cells in rows[1:]:
        row = dict(zip(columns, cells, strict=True))
        code = row["code"]
        if code in table:
            raise ValueError(f"{TABLE_FILE} lists code {code!r} twice")
        table[code] = row

    return table


def compute_dates(table, origin, codes):
    """Returns the Dates of a file that originated on day `origin` and carries `codes`.

    It's reviewed when the first code calls for that, and declassified when the last code lapses.
    If several codes give the same day, the one that comes first in `codes` is named.
    """
    _check_codes(table, codes)

    def deadlines(column):
        return [Deadline(origin + _period(table[code], column), code) for code in codes]

    return Dates(
        review=min(deadlines("review_days"), key=lambda deadline: deadline.day),
        declassification=max(deadlines("declassify_days"), key=lambda deadline: deadline.day),
    )


def next_review(table, last_review, codes):
    """Returns the Deadline of the review after the one on day `last_review`.

    That's when the first code calls for a repeat, or None if no code does. If several codes give
    the same day, the one that comes first in `codes` is named.
    """
    _check_codes(table, codes)
    deadlines = [
        Deadline(last_review + _period(table[code], "repeat_days"), code)
        for code in codes
        if table[code].get("repeat_days", "").strip(PADDING)
    ]
    return min(deadlines, key=lambda deadline: deadline.day, default=None)


def _check_codes(table, codes):
    if not codes:
        raise ValueError("a file needs at least one exemption code")

    for position, code in enumerate(codes, start=1):
        if code not in table:
            raise UnknownCode(code, position)


def _period(row, column):
    # A period is parsed when it's used, so that one bad cell only holds up that code's files.
    days = _whole_number(row[column])
    if days is None:
        raise ValueError(f"{column} of code {row['code']!r} isn't a whole number")
    return days


@functools.cache
def _whole_number(cell):
    match = WHOLE_NUMBER.fullmatch(cell.strip(PADDING))
    if not match:
        return None

    # Leading zeros would count toward int()'s limit on digits.
    sign, digits = match.groups()
    return int(sign + (digits.lstrip("0") or "0"))
