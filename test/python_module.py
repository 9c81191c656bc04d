#!/usr/bin/env python3
"""Tests the Python module by itself, as any other Python program would call it."""
import sys
import tempfile
import unittest
from pathlib import Path

sys.dont_write_bytecode = True
sys.path.insert(0, str(Path(__file__).resolve().parent.parent / "python"))

from declass_dates import UnknownCode, compute_dates, load_table, next_review

HEADER = "code,review_days,declassify_days\n"


def table_of(text):
    with tempfile.TemporaryDirectory() as folder:
        Path(folder, "codes.csv").write_bytes(text.encode())
        return load_table(folder)


TABLE = table_of(HEADER + "A,10,100\nB,20,200\nTWIN,10,100\nBACK,-5,-1\nBLANK,,100\n")


class ComputeDates(unittest.TestCase):
    def test_one_code_adds_its_periods_to_the_origin(self):
        self.assertEqual(compute_dates(TABLE, 1000, ["A"]), ((1010, "A"), (1100, "A")))

    def test_first_review_and_last_declassification_win_in_any_order(self):
        for codes in (["A", "B"], ["B", "A"], ["B", "A", "B"]):
            self.assertEqual(compute_dates(TABLE, -50, codes), ((-40, "A"), (150, "B")))

    def test_a_tie_names_the_first_code(self):
        self.assertEqual(compute_dates(TABLE, 0, ["TWIN", "A"]), ((10, "TWIN"), (100, "TWIN")))

    def test_a_mistake_in_the_table_is_not_hidden(self):
        self.assertEqual(compute_dates(TABLE, 0, ["BACK"]), ((-5, "BACK"), (-1, "BACK")))

    def test_an_unknown_code_is_rejected_with_its_position(self):
        for text in ("Z", "a", ""):
            with self.assertRaises(UnknownCode) as caught:
                compute_dates(TABLE, 0, ["A", text, "B"])
            self.assertEqual((caught.exception.text, caught.exception.position), (text, 2))

    def test_there_is_no_default_code_or_period(self):
        with self.assertRaisesRegex(ValueError, "at least one"):
            compute_dates(TABLE, 0, [])
        with self.assertRaisesRegex(ValueError, "review_days of code 'BLANK'"):
            compute_dates(TABLE, 0, ["A", "BLANK"])

    def test_a_period_is_read_as_a_whole_number(self):
        for cell, days in (("10", 10), (" +010 ", 10), ("10.0", 10), ("-10.00", -10), ("0", 0)):
            table = table_of(f"{HEADER}A,{cell},100\n")
            self.assertEqual(compute_dates(table, 0, ["A"]).review.day, days)

    def test_pythons_own_spellings_of_a_number_are_refused(self):
        for cell in ("1_0", "١٠", "１０", "10\u00a0", "10.5", "1e1"):
            with self.assertRaisesRegex(ValueError, "declassify_days of code 'A' isn't a whole"):
                compute_dates(table_of(f"{HEADER}A,1,{cell}\n"), 0, ["A"])

    def test_nine_thousand_days_are_not_read_as_nine(self):
        with self.assertRaisesRegex(ValueError, "declassify_days of code 'A' isn't a whole"):
            compute_dates(table_of(f"{HEADER}A,1,9.000\n"), 0, ["A"])


def repeating(**cells):
    rows = "".join(f"{code},10,100,{cell}\n" for code, cell in cells.items())
    return table_of(f"code,review_days,declassify_days,repeat_days\n{rows}")


class NextReview(unittest.TestCase):
    def test_the_shortest_repeat_wins_in_any_order(self):
        table = repeating(A=30, B=7, ONCE="")
        for codes in (["A", "B"], ["B", "A"], ["ONCE", "A", "B"]):
            self.assertEqual(next_review(table, 1000, codes), (1007, "B"))

    def test_a_tie_names_the_first_code(self):
        self.assertEqual(next_review(repeating(A=7, B=" 7.0"), 0, ["B", "A"]), (7, "B"))

    def test_an_empty_cell_or_no_column_calls_for_no_repeat(self):
        self.assertIsNone(next_review(repeating(A="", B=" \t"), 0, ["A", "B"]))
        self.assertIsNone(next_review(TABLE, 0, ["A"]))

    def test_a_mistake_in_the_table_is_not_hidden(self):
        table = repeating(A=7, ZERO=0, BACK=-3)
        self.assertEqual(next_review(table, 50, ["A", "ZERO"]), (50, "ZERO"))
        self.assertEqual(next_review(table, 50, ["ZERO", "BACK"]), (47, "BACK"))

    def test_a_bad_repeat_fails_only_the_next_review_of_its_own_files(self):
        for cell in ("9.000", "1.5", "never", "1_0", "\u00a0"):
            table = repeating(A=7, BAD=cell)
            with self.assertRaisesRegex(ValueError, "repeat_days of code 'BAD' isn't a whole"):
                next_review(table, 0, ["A", "BAD"])
            self.assertEqual(next_review(table, 0, ["A"]), (7, "A"))
            self.assertEqual(compute_dates(table, 0, ["BAD"]), ((10, "BAD"), (100, "BAD")))

    def test_a_missing_or_unknown_code_is_not_taken_for_no_repeat(self):
        with self.assertRaisesRegex(ValueError, "at least one"):
            next_review(TABLE, 0, [])
        with self.assertRaisesRegex(UnknownCode, "'Z' at position 2"):
            next_review(TABLE, 0, ["A", "Z"])


class LoadTable(unittest.TestCase):
    def test_a_spreadsheets_file_is_read(self):
        table = table_of('\ufeffcode,note,declassify_days,review_days\r\n§1,"a, b",9,3\r\n\r\n')
        self.assertEqual(compute_dates(table, 0, ["§1"]), ((3, "§1"), (9, "§1")))

    def test_blank_rows_are_skipped(self):
        self.assertEqual(list(table_of("\n" + HEADER + ",,\nA,1,2\n,,\n")), ["A"])

    def test_a_repeated_code_is_refused(self):
        with self.assertRaisesRegex(ValueError, "'A' twice"):
            table_of(HEADER + "A,1,2\nA,3,4\n")

    def test_a_missing_column_is_refused(self):
        with self.assertRaisesRegex(ValueError, "no column declassify_days"):
            table_of("code,review_days\n")
        with self.assertRaisesRegex(ValueError, "no column code"):
            table_of("")


unittest.main()
