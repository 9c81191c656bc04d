# Declassification date checker
`declass` lists the classified files that are due for review or declassification in a window of
days. A Python module, python/declass_dates.py, computes each file's dates. The command checks them,
and separately lists every file whose dates break the office's rules, or that it had to reject.

## Running it
Building needs Python 3.11 or later and a C compiler. Keep the folder declass.foreign beside the
program.

    stet build -o tmp/declass
    tmp/declass example/export.csv --exemptions example/exemptions --from 2027-01-01 --to 2027-03-31

It prints:

    Due from 2027-01-01 to 2027-03-31: 3 files
    Date        For               File    Code
    2027-01-19  review            AD-207  ADMIN
    2027-02-05  declassification  FO-101  DIPLO
    2027-03-23  declassification  CY-033  CRYPTO

    Breaking the rules: 1 file
    Line  File    Code    Problem
    5     CY-054  SOURCE  declassification on 2049-05-19 is past the ceiling of CRYPTO, 2029-05-24

    Rejected: 1 file
    Line  File    Problem
    6     FO-318  unknown code "DIPL0" at position 2

The window includes both its ends. The last two lists cover the whole export, whatever the window.
The exit code is 0 if they're empty, 1 if they aren't, and 2 if the report couldn't be made.
A million files take about 16 seconds and 600 MB.

## Inputs
Both are CSV in UTF-8, with a header row. Other columns are ignored, but no two may share a name.

The **export** has the columns `file`, `origin` (YYYY-MM-DD) and `codes` (separated by `;`).

The **exemption table** is codes.csv, in the `--exemptions` folder. Python is sandboxed: it has no
network, and can read only that folder and the system's libraries. So keep the export elsewhere.
One that's in that folder, or below it, is refused.

| Column | Meaning |
|-|-|
| `code` | The exemption code |
| `rank` | Higher is more restrictive. In a tie, the shorter ceiling applies |
| `review_days` | Days from origin to review. A file gets the earliest of its codes' |
| `declassify_days` | Days from origin to declassification. A file gets the latest of its codes' |
| `ceiling_days` | Days from origin to the ceiling. A file gets its most restrictive code's |

NOTES.md lists the choices that the office should confirm.

## What's proved
These hold whatever Python answers. They start from the export and the table as they were parsed,
and are about runs that don't crash.

For each file:
- It ends up scheduled, in breach or rejected, unless the module gives no answer and the run stops.
- A scheduled file's review is on or after its origin, and on or before its declassification, which
  is on or before the ceiling of its most restrictive code.
- A file is in breach only if its dates break one of those rules. Each broken rule is given once,
  and no other, with the file's own origin, ceiling and most restrictive code.
- A row with no id, a repeated id, a bad origin, no codes or an unknown code is rejected for each of
  those that's true, and for nothing else. An unknown code is given with its text and position.
- Any other row gets the dates that the module gave for its origin and codes, unchanged. It's only
  rejected if the module failed on them.

For the report:
- The due list has every scheduled date in the window once, and no other date. It's in order of day,
  and then of the export.
- The other two lists have one row for each breach and each reason for a rejection, with the file's
  line and id. A breach's row names the code that the module gave for the date at fault.
- Each list's count is the number of the export's rows in it, so an id on two rows counts twice.
- Apart from `--help` and a bad command line, it exits with 2 or prints the whole report for the
  chosen window. It then exits with 1 if any file is in breach or rejected, and otherwise with 0.

The proofs about the lists stop at their cells and counts. The wording of a problem, and laying
those out under the right headings, are only tested.

## What's checked as it runs
- Each date that Python returns names one of the file's own codes. If it doesn't, the run stops with
  exit code 101 and no report.
- Python read the same table as the command, by its own account. If the table was replaced in
  between, the run stops with exit code 2. It's proved that no file is assessed without this check.
- The operating system keeps Python in its sandbox. The export is refused if its path, with links
  followed, is in the exemption folder. That doesn't notice a copy or a hard link there, or an
  export among the system's libraries, as under /usr. Python has already started by then, so the
  refusal points out a mistake, and wouldn't stop a hostile module from reading that export.

## What's only tested
- That Python computes the right dates, and names the right code for each. A release that's too
  early breaks none of the office's rules, as long as it isn't before the review or the origin.
- Reading the two CSV files, and that valid ones lead to a report.
- That Python and the command read the same codes and numbers in the table, and that neither takes
  a number with grouped digits for another (test/table_agreement.py). They differ on `1e+3`, which
  only the command accepts.
- Which ids count as the same, or as blank. That's tried with each invisible character and accent.
- Turning dates into day numbers and back, which is compared with a plain count of the days from
  1900 to 2100.
- That a prying module can't read the export or the files beside it, change the table or use the
  network (test/sandbox.py).
- The report's text. All of it but its spacing is compared with a simple model on generated exports,
  along with the exit code.
