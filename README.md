# Declassification date checker
`declass` lists the classified files that are due for review or declassification in a window of
days. A Python module, python/declass_dates.py, computes each file's dates. The command checks them,
and separately lists every file whose dates break the office's rules, or that it had to reject.
Given a log of reviews and releases, it leaves out what's done and also lists what's overdue.

## Running it
Building needs Python 3.11 or later and a C compiler. Keep the folder declass.foreign beside the
program.

    stet build -o tmp/declass
    tmp/declass example/export.csv --exemptions example/exemptions --from 2027-01-01 --to 2027-03-31

It prints:

    Due from 2027-01-01 to 2027-03-31: 3 files
    Date        For               File    Code
    2027-01-19  review            AD-207  ADMIN
    2027-02-05  declassification  FO-101  DIPLO
    2027-03-23  declassification  CY-033  CRYPTO

    Breaking the rules: 1 file
    Line  File    Code    Problem
    5     CY-054  SOURCE  declassification on 2049-05-19 is past the ceiling of CRYPTO, 2029-05-24

    Rejected: 1 file
    Line  File    Problem
    6     FO-318  unknown code "DIPL0" at position 2

The window includes both its ends. The last two lists cover the whole export, whatever the window.
The exit code is 0 if they're empty, 1 if they aren't, and 2 if the report couldn't be made.
A million files take about 16 seconds and 600 MB.

With `--log example/log.csv` as well, it prints:

    Overdue before 2027-01-01: 1 file
    Date        For     File    Code
    2017-01-30  review  FO-101  DIPLO

    Due from 2027-01-01 to 2027-03-31: 2 files
    Date        For               File    Code
    2027-01-14  review            CY-033  CRYPTO
    2027-02-05  declassification  FO-101  DIPLO
    2027-03-23  declassification  CY-033  CRYPTO

    Breaking the rules: 1 file
    Line  File    Code    Problem
    5     CY-054  SOURCE  declassification on 2049-05-19 is past the ceiling of CRYPTO, 2029-05-24

    Rejected: 1 file
    Line  File    Problem
    6     FO-318  unknown code "DIPL0" at position 2

    Log rows not used: 1 row
    Line  File    Problem
    6     AD-209  the file isn't in the export

The first two lists now have only outstanding dates, and a file may be in both. A released file is
in neither, but it breaks the rules if it was released early with no review by then. A reviewed file
has its next review listed, unless that would be after its declassification. A log row that isn't
used makes the exit code 1, and an overdue file doesn't. Rows dated after `--to` are ignored.
A million files with two million log rows take about 25 seconds and 750 MB.

With `--weekdays`, a review, repeat review or declassification that falls on a Saturday or Sunday is
put off to the following Monday. Public holidays don't matter. The new date decides whether a row is
due, overdue or not listed yet, and its place in the list. So a Sunday just before `--from` is due,
and a Saturday that is `--to` waits for the next window.

**A date stays on its weekend if Monday would be past the file's ceiling,** since the ceiling is
absolute. With `--from 2029-01-01 --to 2032-12-31 --weekdays`, the example's report begins:

    Due from 2029-01-01 to 2032-12-31: 2 files
    Date        For               File    Code
    2029-09-10  review            AD-290  ADMIN
    2032-01-18  declassification  AD-207  ADMIN

The review was put off from Saturday the 8th. The declassification is on a Sunday, but that's also
its ceiling.

The window, origins and the log's dates never move, and a next review is counted from the logged
date. Whether it's dropped, and whether a release was early, go by the dates before they're put off.
So only the due and overdue lists can change.

## Inputs
All are CSV in UTF-8, with a header row. Other named columns are ignored, but no two may share a
name.

**An input that's cut short can pass as whole,** since it may still be valid CSV. An export that
ends in `A;B` and loses `;B`, or a table whose last period loses a digit, gives an early release
with no warning. Rows lost from the end of the export or the log aren't noticed either. So check
that each file arrived complete.

The **export** has the columns `file`, `origin` (YYYY-MM-DD) and `codes` (separated by `;`).

The **log** has the columns `file`, `date` (YYYY-MM-DD) and `action` (`reviewed` or `released`). Its
rows may repeat, and come in any order.

The **exemption table** is codes.csv, in the `--exemptions` folder. Python is sandboxed: it has no
network, and can read only that folder and the system's libraries. So keep the export and the log
elsewhere. One that's in that folder, or below it, is refused.

| Column | Meaning |
|-|-|
| `code` | The exemption code |
| `rank` | Higher is more restrictive. In a tie, the shorter ceiling applies |
| `review_days` | Days from origin to review. A file gets the earliest of its codes' |
| `declassify_days` | Days from origin to declassification. A file gets the latest of its codes' |
| `ceiling_days` | Days from origin to the ceiling. A file gets its most restrictive code's |
| `repeat_days` | Days from the latest review to the next. A file gets the shortest of its codes'. An empty cell, or no such column, calls for no repeat |

## Slips that stop the run
Each of these could give a clean but wrong report, so it gives none, but a message and exit code 2.
For the first two, the message names the input and the line on which the row begins.

- **Text under an empty heading,** in any input, as when a spreadsheet splits `A;B` into two cells.
  A heading or a cell of only spaces is empty, and empty cells there are harmless. **A code that
  lands under a named heading isn't noticed,** since that's just another column.
- **A cell that may hold other rows,** in any input, as when two ditto marks (`"`) make one cell of
  all that's between them. That's a cell or a heading with a line break and at least as many commas
  as separate the header's columns. **An honest cell of several lines with that many commas is
  refused too,** so take out its line breaks or some commas. So is a header with no rows below it,
  if a heading's line break splits it into a sound header and a row of the same width. Stray
  quotes can still pass if a quoted cell between them begins and ends with a comma, such as `","`.
- **A near miss for `repeat_days`:** any other heading in the table whose letters alone spell
  `repeatdays` in any case, such as `Repeat Days`. That holds without a log, and beside a correct
  heading. One with other letters, such as `repeat`, is just another column, and gives no repeats.
- **`--log`, `--exemptions`, `--from` or `--to` given more than once,** even with the same value.
  To use two logs, put their rows in one file. `--weekdays` may be repeated.
- **A code that's in the table twice,** even if the two differ in invisible characters, in the kind
  of a space or in how an accent is encoded. Case counts, and a letter that only looks like another
  isn't noticed. The export's codes are still matched exactly.

NOTES.md has the finer rules.

## What's proved
These hold whatever Python answers. They start from the export, the table and the log as they were
parsed, and are about runs that don't crash. A file is *scheduled* if its dates passed the checks,
and *in breach* if it's listed as breaking the rules. A date is *outstanding* if its file is neither
in breach nor rejected, and the log, if any, doesn't show it as done.

No table is used that has two codes that would count as the same if they were ids. Which ids count
as the same is only tested.

For each file, before any log or `--weekdays` is applied:
- It ends up scheduled, in breach or rejected, unless the module gives no answer and the run stops.
- A scheduled file's review is on or after its origin, and on or before its declassification, which
  is on or before the ceiling of its most restrictive code.
- A file is in breach only if its dates break one of those rules. Each broken rule is given once,
  and no other, with the file's own origin, ceiling and most restrictive code.
- A row with no id, a repeated id, a bad origin, no codes or an unknown code is rejected for each of
  those that's true, and for nothing else. An unknown code is given with its text and position.
- Any other row gets the dates that the module gave for its origin and codes, unchanged. It's only
  rejected if the module failed on them.

With a log, before `--weekdays` is applied:
- A log row is reported as not used exactly when it has no id, a file that isn't in the export, a
  bad date, an unknown action or a date before the file's origin. The first of those is given. Any
  other row counts, unless it's dated after `--to`.
- A file's history is the earliest review, latest review and earliest release among its rows that
  count. No other row changes it, nor does repeating rows or reordering them.
- A file that was rejected or in breach stays exactly as it was. What becomes of any other follows
  from its dates, its history and the module's answer about its next review.
- A scheduled file that's released has nothing outstanding. It's in breach exactly when it was
  released before its declassification date with no review on or before the day of release.
- One that's unreleased keeps its declassification date, unless its next review puts it in breach
  or gets it rejected. It keeps its first review until it has been reviewed.
- A repeat review is the one that the module gave for the latest review and the file's codes. It's
  after that review, on or after the origin, and no later than declassification. One that isn't
  after the latest review is a breach, and any other is only dropped if it's after declassification.

With `--weekdays`:
- An outstanding date on a Saturday or Sunday goes to the next Monday, exactly when that's on or
  before the file's ceiling. No other date moves, and none does without the option.
- No date is brought forward, put off by more than two days, added or lost, and each keeps its code.
- A file that's rejected, in breach or released stays exactly as it was.

For the report's lists:
- No outstanding date is before its file's origin or past its ceiling, and no outstanding review is
  after its declassification.
- The due list has every outstanding date in the window once, and no other date. It's in order of
  day, and then of the export.
- With a log, the overdue list has the same for the days before the window, so each outstanding date
  up to `--to` is in exactly one of the two. Without a log, no date before `--from` is listed.
- With no log, two windows that follow one another list between them just what one long window
  would, and nothing twice. That takes the same inputs and options in both runs, and the same
  answers from the module.
- "Breaking the rules" has one row for each breach, and "Rejected" one for each reason, with the
  file's line and id. A breach's row names the code that the module gave for the date at fault, or
  for an early release, the declassification's.
- "Log rows not used" has each such row once, in the log's order, and counts them. Every other list
  counts its files by their rows in the export, so an id on two rows counts twice.
- Apart from `--help` and a bad command line, the command exits with 2 or prints its report to the
  end. It then exits with 1 if any file is in breach or rejected or any log row isn't used, and
  otherwise with 0.

**The proofs stop before the lists are put together as a report.** It's only tested that the due and
overdue lists are made for the right days, that each list is printed in full under its own heading,
and that each problem is worded correctly.

## What's checked as it runs
- Each date that Python returns names one of the file's own codes. If it doesn't, the run stops with
  exit code 101 and no report.
- Python read the same table as the command, by its own account. If the table was replaced in
  between, the run stops with exit code 2. It's proved that no file is assessed without this check.
- The operating system keeps Python in its sandbox. The export or the log is refused if its path,
  with links followed, is in the exemption folder. That doesn't notice a copy or a hard link there,
  or a file among the system's libraries, as under /usr. Python has already started by then, so the
  refusal points out a mistake, and wouldn't stop a hostile module from reading that file.

## What's only tested
- That Python computes the right dates, and names the right code for each. A release that's too
  early breaks none of the office's rules, as long as it isn't before the review or the origin. Nor
  does a next review that's too late or left out.
- Reading the CSV files, and that valid ones lead to a report.
- That the other four slips stop the run. Empty headings and stray quotes are tried on generated
  sheets for all three inputs, with two quotes in every pair of cells on different rows, and near
  misses for `repeat_days` on generated headings.
- That Python and the command read the same codes and numbers in the table, and that neither takes
  a number with grouped digits for another (test/table_agreement.py). They differ on `1e+3`, which
  only the command accepts.
- Which ids count as the same, or as blank. That's tried with each invisible character and accent.
- Turning dates into day numbers and back, which is compared with a plain count of the days from
  1900 to 2100.
- That a prying module can't read the export, the log or the files beside them, change the table or
  use the network (test/sandbox.py).
- The report's text. All of it but its spacing is compared with a simple model on generated exports
  and logs, with `--weekdays` and without, along with the exit code.
