# Reviews

## 2027-01-07, after `--weekdays` (1af382d)
**No bug found.** Six cases below could still hurt a user, and are for the owner to decide.

### What was tried, on the built program
- 400 generated runs of 150 files, against a model written for this review, with and without `--log`
  and `--weekdays`. They had ties, dates on the ceiling and at the window's ends, leap days and days
  before 1970. The due and overdue rows, the files in breach and the exit codes all agreed.
- The years 0000 and 9999, periods at the limits of an Int, and a file with 200,000 codes.
- Byte-order marks, CR line ends, UTF-16, stray quotes, ragged rows, two exports or logs joined
  together, and the report fed back in as an export.
- Inputs through pipes and links, an export in the exemption folder, and a full disk.
- Replacing the table during a run, which changed nothing. Killing Python (exit code 101) or
  suspending the run for 33 seconds (exit code 2) gave no report.
- A million files took 22 s. With two million shuffled log rows and every file overdue, they took
  41 s and 785 MB, with or without `--weekdays`. That's within the minute that the office asked for,
  though README.md says about 25 s.

### For the owner to decide
The examples use the window 2027-01-01 to 2027-03-31 and this table. Each exits with 0, and gives no
warning.

    code,rank,review_days,declassify_days,ceiling_days,repeat_days
    A,1,10,28,60,5
    B,2,0,30,30,

1. **Should a second `--log` be refused?** Only the last is read. Take the export row
   `F1,2027-01-01,A`, with `F1,2027-01-03,released` in one.csv. `--log one.csv` lists the early
   release as a breach. `--log one.csv --log two.csv` lists F1 as due, with no breach and "Log rows
   not used: 0 rows". It's usual for the last option to win, but an office with a log for each year
   could well type this.
2. **Should a row that swallows other rows be noticed?** Two stray quotes, such as ditto marks, make
   valid CSV in which all that's between them is one cell. Here F2 is in no list, and a log's rows
   are lost in the same way:

       file,origin,codes,title
       F1,2027-01-01,A,"
       F2,2027-01-02,B,"

3. **Should a near miss for the heading `repeat_days` be refused?** `Repeat_days`, or the name with
   a space before or after it, counts as some other column, so every repeat review disappears. With
   `F1,2027-01-03,reviewed` in the log, F1's review on 2027-01-08 is in no list. The same slip in a
   required column stops the run.
4. **Should a date that `--weekdays` leaves on a weekend be marked?** This goes with question 1 in
   NOTES.md. `F1,2027-01-01,B` is listed for declassification on Sunday 2027-01-31, its ceiling,
   like any other row. With `--from 2027-02-01` and a log it's overdue on the first day that the
   office is open, where the ticket says that a Sunday just before `--from` is due.
5. **Should an id's length be limited?** Every row of a list is padded to its longest id. One id of
   2,000 characters, among a million overdue files, made a report of 3.3 GB in place of 72 MB, and
   took 7 GB of memory. Stray quotes in the `file` column, 1,000 rows apart, did the like to 20,000
   files: a report of 1 GB in place of 1 MB.
6. **Does the office still accept these known gaps?** It has settled them before, and each behaves
   as README.md or NOTES.md says.
   - An export that's cut from `F1,2027-01-01,A;B` to `F1,2027-01-01,A`, or a table whose last
     period loses a digit, lists a release too early.
   - `FO-1`, `fo-1` and `FO-1` with a Cyrillic O are three files, so one can be listed for release
     while another is still covered.
   - A log row whose year is mistyped as 2072 is ignored, even if it records an early release.
   - An export with a hard link in the exemption folder isn't refused.
