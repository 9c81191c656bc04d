"""Answers the port in calculator.stet by calling the module declass_dates."""
import declass_dates

from stet import Dates, Deadline


def to_stet(deadline):
    # Returning a number that doesn't fit in an Int would stop the run, and not just fail this file.
    if not -2**63 <= deadline.day < 2**63:
        raise OverflowError(f"code {deadline.code!r} gives day {deadline.day}")
    return Deadline(deadline.day, deadline.code)


class Calculator:
    def __init__(self, table):
        self.table = table

    @staticmethod
    def open(exemptions):
        return Calculator(declass_dates.load_table(exemptions))

    def dates(self, origin, codes):
        dates = declass_dates.compute_dates(self.table, origin, codes)
        return Dates(to_stet(dates.review), to_stet(dates.declassification))
