#!/usr/bin/env python3
"""Puts a prying module in a copy of the built program, and checks what the sandbox lets it do."""
import os
import shutil
import subprocess
import unittest
from pathlib import Path

HERE = Path.cwd()
EXPORT = HERE / "export.csv"
LOG = HERE / "log.csv"
WINDOW = ["--from", "2000-01-01", "--to", "2000-01-01"]

# This goes after the real module. It fails on the export's file, to get its findings in the report.
SPY = """
import socket

def _attempt(action):
    try:
        return "got " + repr(action())
    except OSError as error:
        return type(error).__name__

def compute_dates(table, origin, codes):
    raise ValueError(_attempt(lambda: {action}))
"""


def setUpModule():
    program = Path(os.environ["PROGRAM"])
    Path("copy").mkdir()
    shutil.copy(program, "copy")
    shutil.copytree(f"{program}.foreign", f"copy/{program.name}.foreign", symlinks=True)

    Path("exemptions").mkdir()
    Path("exemptions/codes.csv").write_text(
        "code,rank,review_days,declassify_days,ceiling_days\nA,1,1,2,3\n"
    )
    Path("exemptions/open.txt").write_text("open")
    Path("exemptions/link.csv").symlink_to(EXPORT)
    Path("other.csv").write_text("secret")
    EXPORT.write_text("file,origin,codes\nSECRET,2000-01-01,A\n")
    LOG.write_text("file,date,action\nSECRET,2000-01-01,reviewed\n")


def run(action, export=EXPORT, log=None):
    """Runs the copy, with a module that evaluates `action`. The export is also standard input."""
    [module] = Path("copy").rglob("declass_dates.py")
    real = Path(__file__).resolve().parent.parent / "python/declass_dates.py"
    module.write_text(real.read_text() + SPY.format(action=action))
    shutil.rmtree(module.parent / "__pycache__", ignore_errors=True)

    program = Path("copy", Path(os.environ["PROGRAM"]).name)
    with EXPORT.open() as stdin:
        command = [program, export, "--exemptions", "exemptions", *WINDOW]
        command += ["--log", log] if log else []
        return subprocess.run(command, stdin=stdin, capture_output=True, text=True)


def attempt(action, export=EXPORT, log=None):
    """Returns what the module got from `action`, or the error that stopped it."""
    outcome = run(action, export, log)
    assert (outcome.returncode, outcome.stderr) == (1, ""), outcome
    return outcome.stdout.split("the module failed: ValueError: ")[1].splitlines()[0]


def reading(path):
    return f"open({str(path)!r}).read()"


class Sandbox(unittest.TestCase):
    def test_the_exemption_folder_can_be_read(self):
        self.assertEqual(attempt(reading(HERE / "exemptions/open.txt")), "got 'open'")

    def test_the_export_cannot_be_read_by_any_name(self):
        for name in ("export.csv", "exemptions/../export.csv", "exemptions/link.csv"):
            self.assertEqual(attempt(reading(HERE / name)), "PermissionError", name)

    def test_an_export_on_standard_input_cannot_be_read(self):
        # The module's own standard input is an empty pipe.
        self.assertEqual(attempt(reading("/dev/stdin"), export="/dev/stdin"), "got ''")

    def test_an_export_in_the_exemption_folder_is_refused(self):
        Path("exemptions/2027").mkdir()
        shutil.copy(EXPORT, "exemptions/2027")
        Path("shortcut").symlink_to("exemptions/2027")
        refusal = "declass: the export is in the exemption folder, which Python can read\n"
        for folder in ("exemptions/2027", HERE / "exemptions/2027", "shortcut"):
            outcome = run("None", export=Path(folder, "export.csv"))
            self.assertEqual((outcome.returncode, outcome.stdout, outcome.stderr), (2, "", refusal))

    def test_an_export_may_come_from_a_pipe(self):
        script = '"$PROGRAM" <(cat export.csv) --exemptions exemptions "$@"'
        command = ["bash", "-c", script, "bash", *WINDOW]
        outcome = subprocess.run(command, capture_output=True, text=True)
        self.assertEqual((outcome.returncode, outcome.stderr), (0, ""))

    def test_the_log_cannot_be_read(self):
        self.assertEqual(attempt(reading(LOG), log=LOG), "PermissionError")
        self.assertEqual(attempt(reading(EXPORT), log=LOG), "PermissionError")

    def test_a_log_in_the_exemption_folder_is_refused(self):
        shutil.copy(LOG, "exemptions")
        Path("linked_log.csv").symlink_to("exemptions/log.csv")
        refusal = "declass: the log is in the exemption folder, which Python can read\n"
        for log in ("exemptions/log.csv", HERE / "exemptions/log.csv", "linked_log.csv"):
            outcome = run("None", log=log)
            self.assertEqual((outcome.returncode, outcome.stdout, outcome.stderr), (2, "", refusal))

    def test_a_log_may_come_from_a_pipe(self):
        script = '"$PROGRAM" export.csv --exemptions exemptions --log <(cat log.csv) "$@"'
        command = ["bash", "-c", script, "bash", *WINDOW]
        outcome = subprocess.run(command, capture_output=True, text=True)
        self.assertEqual((outcome.returncode, outcome.stderr), (0, ""))

    def test_the_files_beside_the_export_cannot_be_read_or_listed(self):
        self.assertEqual(attempt(reading(HERE / "other.csv")), "PermissionError")
        self.assertEqual(attempt(f"os.listdir({str(HERE)!r})"), "PermissionError")

    def test_the_table_cannot_be_changed(self):
        table = str(HERE / "exemptions/codes.csv")
        self.assertEqual(attempt(f"open({table!r}, 'a')"), "PermissionError")

    def test_there_is_no_network(self):
        self.assertEqual(attempt("socket.socket().connect(('127.0.0.1', 9))"), "PermissionError")


unittest.main()
