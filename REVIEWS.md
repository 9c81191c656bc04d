# Reviews
The office has settled all ten cases below. Cases 1, 2, 3, 7 and 8 now stop the run, as README.md
says. The rest stay as they are, and so does the weekend date that NOTES.md used to ask about.

## 2027-01-07, after `--weekdays` (1af382d)
**No bug found.** Six cases below could still hurt a user, and are for the owner to decide.

### What was tried, on the built program
- 400 generated runs of 150 files, against a model written for this review, with and without `--log`
  and `--weekdays`. They had ties, dates on the ceiling and at the window's ends, leap days and days
  before 1970. The due and overdue rows, the files in breach and the exit codes all agreed.
- The years 0000 and 9999, periods at the limits of an Int, and a file with 200,000 codes.
- Byte-order marks, CR line ends, UTF-16, stray quotes, ragged rows, two exports or logs joined
  together, and the report fed back in as an export.
- Inputs through pipes and links, an export in the exemption folder, and a full disk.
- Replacing the table during a run, which changed nothing. Killing Python (exit code 101) or
  suspending the run for 33 seconds (exit code 2) gave no report.
- A million files took 22 s. With two million shuffled log rows and every file overdue, they took
  41 s and 785 MB, with or without `--weekdays`. That's within the minute that the office asked for,
  though README.md says about 25 s.

### For the owner to decide
The examples use the window 2027-01-01 to 2027-03-31 and this table. Each exits with 0, and gives no
warning.

    code,rank,review_days,declassify_days,ceiling_days,repeat_days
    A,1,10,28,60,5
    B,2,0,30,30,

1. **Should a second `--log` be refused?** Only the last is read. Take the export row
   `F1,2027-01-01,A`, with `F1,2027-01-03,released` in one.csv. `--log one.csv` lists the early
   release as a breach. `--log one.csv --log two.csv` lists F1 as due, with no breach and "Log rows
   not used: 0 rows". It's usual for the last option to win, but an office with a log for each year
   could well type this.
2. **Should a row that swallows other rows be noticed?** Two stray quotes, such as ditto marks, make
   valid CSV in which all that's between them is one cell. Here F2 is in no list, and a log's rows
   are lost in the same way:

       file,origin,codes,title
       F1,2027-01-01,A,"
       F2,2027-01-02,B,"

3. **Should a near miss for the heading `repeat_days` be refused?** `Repeat_days`, or the name with
   a space before or after it, counts as some other column, so every repeat review disappears. With
   `F1,2027-01-03,reviewed` in the log, F1's review on 2027-01-08 is in no list. The same slip in a
   required column stops the run.
4. **Should a date that `--weekdays` leaves on a weekend be marked?** This goes with question 1 in
   NOTES.md. `F1,2027-01-01,B` is listed for declassification on Sunday 2027-01-31, its ceiling,
   like any other row. With `--from 2027-02-01` and a log it's overdue on the first day that the
   office is open, where the ticket says that a Sunday just before `--from` is due.
5. **Should an id's length be limited?** Every row of a list is padded to its longest id. One id of
   2,000 characters, among a million overdue files, made a report of 3.3 GB in place of 72 MB, and
   took 7 GB of memory. Stray quotes in the `file` column, 1,000 rows apart, did the like to 20,000
   files: a report of 1 GB in place of 1 MB.
6. **Does the office still accept these known gaps?** It has settled them before, and each behaves
   as README.md or NOTES.md says.
   - An export that's cut from `F1,2027-01-01,A;B` to `F1,2027-01-01,A`, or a table whose last
     period loses a digit, lists a release too early.
   - `FO-1`, `fo-1` and `FO-1` with a Cyrillic O are three files, so one can be listed for release
     while another is still covered.
   - A log row whose year is mistyped as 2072 is ignored, even if it records an early release.
   - An export with a hard link in the exemption folder isn't refused.

## 2027-01-07, a second look at the same code (75ed752)
**No bug found.** This looked where the review above didn't. Its six cases are still open, and
four more follow.

### What was tried, on the built program
- 4,500 runs with a character or two changed in the table, the export or the log. None crashed or
  gave a wrong declassification date, and each exit code matched the report's counts.
- The command line in other orders and forms, odd folder names, linked folders and tables, the
  program through a link, and other locales, time zones and Python settings.
- A prying module in a copy of the program. It couldn't reach the export by a second
  `--exemptions`, by a path with `..`, or by a file that the shell had opened for the command.
- Eight runs at once, one core, input or output that stalls for 35 seconds, and killing the command.
- A table of 500,000 codes, an export of 16,000 columns, a million rows with one id, and a module
  that fails on each of 100,000 files. Each took under 5 s. A million files with non-ASCII ids and
  two million shuffled log rows took 29 s.
- NULs and no-break spaces in cells, line numbers after cells of several lines, and odd numbers.

These gave no wrong date, and are too unlikely to count: a `repeat_days` of over 4,300 digits
rejects its file, though NOTES.md drops a next review "however far off it is", and an exemption
folder whose name has a line break or isn't UTF-8 stops the run with exit code 2.

### For the owner to decide
The window and table are those above. Each example exits with 0, and gives no warning.

7. **Should text under an empty heading be refused?** If a spreadsheet splits an export at
   semicolons as well as commas, `A;B` becomes two cells, and the second has no heading. README.md
   says that other columns are ignored, so B is lost. F1 is listed for declassification on
   2027-01-29 under A, though B covers it until 2027-01-31. Without the header's last comma, the
   run stops.

       file,origin,codes,
       F1,2027-01-01,A,B

8. **Should the table refuse two codes that look the same?** Add the row `A,3,100,9000,9000,` with
   a no-break or zero-width space after the A, as when a longer period for A is pasted in. It counts
   as another code, so `F1,2027-01-01,A` is still listed for declassification on 2027-01-29, 24 years
   before the new row allows. With a plain space there, or none, the run stops.
9. **Should a bad period be reported when another code hides it?** Add `C,9,10,-50,60,`. A file
   with C alone would be declassified before its origin, but `F1,2027-01-01,A;C` is listed for
   2027-01-29 under A, as if its most restrictive code had lapsed. Only the file's two dates are
   checked, as SPEC.md asks.
10. **Should ids that differ only in the kind of hyphen, or in the number of spaces, be the same?**
    This widens the gap in case 6. `FO-1,2027-01-01,A` is listed for 2027-01-29 while `FO-1` with a
    no-break hyphen (U+2011), which the report prints as it is, has B until 2027-01-31. The same
    goes for `FO 2` with one space and with two.
