# Declassification date checker
`declass` lists the classified files that are due for review or declassification in a window of
days. A Python module, python/declass_dates.py, computes each file's dates. The command checks them,
and separately lists every file whose dates break the office's rules, or that it had to reject.

## Running it
Building needs Python 3.11 or later and a C compiler. Keep the folder declass.foreign beside the
program.

    stet build -o tmp/declass
    tmp/declass example/export.csv --exemptions example/exemptions --from 2027-01-01 --to 2027-03-31

It prints:

    Due from 2027-01-01 to 2027-03-31: 3 files
    Date        For               File    Code
    2027-01-19  review            AD-207  ADMIN
    2027-02-05  declassification  FO-101  DIPLO
    2027-03-23  declassification  CY-033  CRYPTO

    Breaking the rules: 1 file
    Line  File    Code    Problem
    5     CY-054  SOURCE  declassification on 2049-05-19 is past the ceiling of CRYPTO, 2029-05-24

    Rejected: 1 file
    Line  File    Problem
    6     FO-318  unknown code "DIPL0" at position 2

The window includes both its ends. The last two lists cover the whole export, whatever the window.
The exit code is 0 if they're empty, 1 if they aren't, and 2 if the report couldn't be made.
A million files take about 16 seconds and 600 MB.

## Inputs
Both are CSV in UTF-8, with a header row. Other columns are ignored.

The **export** has the columns `file`, `origin` (YYYY-MM-DD) and `codes` (separated by `;`).

The **exemption table** is codes.csv, in the `--exemptions` folder. Python is sandboxed: it has no
network, and can read only that folder and the system's libraries. So keep the export elsewhere. One
that's in that folder, or below it, is refused.

| Column | Meaning |
|-|-|
| `code` | The exemption code |
| `rank` | Higher is more restrictive. In a tie, the shorter ceiling applies |
| `review_days` | Days from origin to review. A file gets the earliest of its codes' |
| `declassify_days` | Days from origin to declassification. A file gets the latest of its codes' |
| `ceiling_days` | Days from origin to the ceiling. A file gets its most restrictive code's |

NOTES.md lists the choices that the office should confirm.

## What's proved
Whatever Python answers, given the export and the table as they were read:
- A scheduled file's review is on or after its origin, and on or before its declassification, which
  is on or before the ceiling of its most restrictive code.
- Dates that obey those rules are never called a breach.
- A code that isn't in the table rejects its file, with the code's text and position.
- Every row ends up scheduled, in breach or rejected, unless the whole run stops.
- The due list has every scheduled date in the window, and no other date.

**Checked on every call:** each date that Python returns names one of the file's own codes. If it
doesn't, the run stops with exit code 101 and no report.

**Only tested:** that Python computes the right dates, reading the CSV files and calendar dates,
rejecting a file for other reasons, that a sound file isn't rejected, and ordering and printing the
three lists.
