"""Answers the port in calculator.stet by calling the module declass_dates."""
import csv

import declass_dates

from stet import Dates, Deadline

# The command accepts a cell of any length, so Python has to. The limit is the whole process's,
# which is why it's lifted here and not in the module.
csv.field_size_limit(2**31 - 1)


def to_stet(deadline):
    # Returning a number that doesn't fit in an Int would stop the run, and not just fail this file.
    if not -2**63 <= deadline.day < 2**63:
        raise OverflowError(f"code {deadline.code!r} gives day {deadline.day}")
    return Deadline(deadline.day, deadline.code)


class Calculator:
    def __init__(self, text):
        self.text = text
        self.table = declass_dates.parse_table(text)

    @staticmethod
    def open(exemptions):
        return Calculator(declass_dates.read_table_text(exemptions))

    def table_text(self):
        return self.text

    def dates(self, origin, codes):
        dates = declass_dates.compute_dates(self.table, origin, codes)
        return Dates(to_stet(dates.review), to_stet(dates.declassification))

    def next_review(self, last_review, codes):
        review = declass_dates.next_review(self.table, last_review, codes)

        # A day that's too late for an Int is after any declassification, so it would be dropped.
        if review is None or review.day >= 2**63:
            return None
        return to_stet(review)
