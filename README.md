# Declassification date checker
A records office has to know when each classified file is due for review, and when it may be
released. `declass` reads an export of the registry, and lists the files that are due in a window of
days. A Python module, python/declass_dates.py, computes each file's dates, and the command checks
them. It separately lists the files whose dates break the office's rules, and those that it had to
reject.

## Running it
The **export** has a row for each file, with its origin date and its exemption codes, which are
separated by `;`. This is example/export.csv:

    file,origin,codes
    FO-101,2002-02-11,DIPLO
    AD-207,2022-01-20,ADMIN
    CY-033,1997-03-30,CRYPTO;DIPLO
    CY-054,1999-06-01,CRYPTO;SOURCE
    FO-318,2017-02-01,DIPLO;DIPL0
    AD-290,2024-09-09,ADMIN

The **exemption table** is codes.csv, in a folder of its own. This is example/exemptions/codes.csv:

    code,rank,review_days,declassify_days,ceiling_days,repeat_days,description
    ADMIN,1,1825,3650,3650,,Internal administration
    DIPLO,2,3650,9125,10950,1825,Foreign relations
    CRYPTO,3,3650,10950,10950,1095,Ciphers and keys
    SOURCE,2,7300,18250,27375,1825,Identity of a source

Periods are in days from a file's origin. A file gets the earliest review and the latest
declassification that its codes give. Its ceiling is that of its most restrictive code, which is the
one with the highest rank, or in a tie, the shorter ceiling.

Building needs Stet, Python 3.11 or later and a C compiler. Keep the folder declass.foreign beside
the program.

    stet build -o tmp/declass
    tmp/declass example/export.csv --exemptions example/exemptions --from 2027-01-01 --to 2027-03-31

It prints:

    Due from 2027-01-01 to 2027-03-31: 3 files
    Date        For               File    Code
    2027-01-19  review            AD-207  ADMIN
    2027-02-05  declassification  FO-101  DIPLO
    2027-03-23  declassification  CY-033  CRYPTO

    Breaking the rules: 1 file
    Line  File    Code    Problem
    5     CY-054  SOURCE  declassification on 2049-05-19 is past the ceiling of CRYPTO, 2029-05-24

    Rejected: 1 file
    Line  File    Problem
    6     FO-318  unknown code "DIPL0" at position 2

The window includes both its ends. The last two lists cover the whole export, whatever the window.
The exit code is 0 if they're empty, 1 if they aren't, and 2 if the report couldn't be made.

### With a log
A **log** says when files were `reviewed` or `released`. Its rows may repeat, and come in any order.
This is example/log.csv:

    file,date,action
    FO-101,2012-02-01,reviewed
    AD-207,2027-01-05,reviewed
    AD-207,2027-01-06,released
    CY-033,2024-01-15,reviewed
    AD-209,2026-11-30,reviewed

Add `--log example/log.csv`, and the report leaves out what's done and lists what's overdue. It now
begins:

    Overdue before 2027-01-01: 1 file
    Date        For     File    Code
    2017-01-30  review  FO-101  DIPLO

    Due from 2027-01-01 to 2027-03-31: 2 files
    Date        For               File    Code
    2027-01-14  review            CY-033  CRYPTO
    2027-02-05  declassification  FO-101  DIPLO
    2027-03-23  declassification  CY-033  CRYPTO

A released file is neither due nor overdue, but it breaks the rules if it was released early with no
review by then. A reviewed file's next review follows its latest by the shortest `repeat_days` among
its codes. An empty cell, or no such column, calls for no repeat.

The report ends with the log rows that couldn't be used, such as the one for AD-209. Those make the
exit code 1, and an overdue file doesn't. Rows dated after `--to` are ignored.

### With `--weekdays`
This option puts a due or overdue date that falls on a Saturday or Sunday off to the following
Monday. **A date stays on its weekend if Monday would be past the file's ceiling,** since the
ceiling is absolute. Public holidays don't matter.

### Large inputs
A million files take about 16 to 22 seconds and 600 MB. With two million log rows as well, they take
22 to 41 seconds and about 750 MB.

## Take care with the inputs
All three are CSV in UTF-8, with a header row and dates written as YYYY-MM-DD. Other named columns,
such as `description`, are ignored.

**An input that's cut short can pass as whole,** since it may still be valid CSV. An export that
ends in `A;B` and loses `;B`, or a table whose last period loses a digit, gives an early release
with no warning. Rows lost from the end of the export or the log aren't noticed either. So check
that each file arrived complete.

**Keep the export and the log out of the exemption folder.** Python runs in a sandbox with no
network, and can read only that folder and the system's libraries. An export or a log in that folder
or below it is refused. But a copy or a hard link there isn't noticed, nor is a file under /usr.
Python has also started by then, so the refusal wouldn't stop a hostile module from reading it.

These slips could give a clean but wrong report, so they stop the run with a message:
- There's text under an empty heading, as when a spreadsheet splits `A;B` into two cells. **A code
  that lands under a named heading isn't noticed.**
- A cell may hold other rows, as when two ditto marks (`"`) make one cell of all that's between
  them. **An honest cell of several lines is refused too if it has a row's worth of commas,** so
  take out its line breaks or some commas. Stray quotes can still pass if a quoted cell between them
  begins and ends with a comma, such as `","`.
- The table has a near miss for `repeat_days`, such as `Repeat Days`. A heading with other letters,
  such as `repeat`, isn't noticed, and gives no repeats.
- A code is in the table twice, even if the two differ in ways that can't be seen. A letter that
  only looks like another isn't noticed.
- `--log`, `--exemptions`, `--from` or `--to` is given twice. To use two logs, put their rows in one
  file.

NOTES.md has the finer rules.

## What's proved
In a run that doesn't crash, you can rely on these, whatever Python answers:
- **No due or overdue date breaks the office's rules.** None is before its file's origin or past its
  ceiling, and no review is after its declassification, even with a log or `--weekdays`.
- **No file goes missing.** Each is listed with the rules that it breaks or the reasons that it was
  rejected, or else each date that it's waiting for in the window is listed once. With a log, so is
  each earlier one. A file is only in breach or rejected for a fault that it really has, or because
  Python failed on it.
- **No code is guessed at.** An unknown code rejects its file, with its text and position. A table
  with two codes that look the same is never used.
- **Only the log's valid rows count,** and their order doesn't matter. Each of the others is listed.
  No log moves a declassification date, or clears a file that's in breach or rejected.
- **`--weekdays` only puts a weekend date off to its Monday,** and does so whenever the ceiling
  allows.
- **The exit code tells the truth.** A run that gets past its command line exits with 0 only if it
  printed its report to the end, and found no breach, rejected file or unused log row.

The proofs start from the inputs as they were parsed, and stop before the lists are put together as
a report. They don't cover the Python module. Two things about it are checked on every run instead:
that it read the same table as the command, by its own account, and that each date names one of the
file's own codes. If either fails, there's no report.

## What's only tested
- It's only tested that Python computes the right dates, and names the right code for each. The
  office's rules wouldn't catch a declassification that's too early but still on or after its
  review, or a next review that's too late or left out.
- Reading the inputs is only tested. That includes refusing each slip above but the repeated code,
  deciding which ids and codes look the same, turning dates into day numbers, and that Python and
  the command find the same numbers in the table.
- Putting the report together is only tested: that the due and overdue lists are made for the right
  days, that each list is printed in full under its heading, and how each problem is worded. Whole
  reports are compared with a simple model, on generated exports and logs.
- The sandbox is the operating system's. It's tested with a module that tries to read the export and
  the log, change the table and use the network.
