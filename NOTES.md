# Notes

## Rules that must always hold
1. No file is scheduled for a date before its origin.
2. No file is scheduled for a date past the ceiling of its most restrictive code.
3. No file is scheduled for review after its declassification.
4. A code that isn't in the registry is rejected with its text and position. It never stands for a
   default, and its file gets no dates.
5. No file goes missing. One that breaks a rule is listed with the code that produced the date, and
   one that's rejected with the reason. Any other has each outstanding date in the window listed
   exactly once, and with a log, each earlier one too.
6. A leap year never shifts a result.
7. The Python module can read no registry data but the exemption table's folder. So an export or a
   log that's in that folder is refused.
8. A report's dates and its ceilings come from one version of the table. If the table changes
   between the command's reading and Python's, there's no report.
9. A log row that doesn't count changes no file's result, nor does the order of the log's rows.
10. A listed repeat review is after the latest review and no later than declassification, whose date
    no log can move.
11. Only `--weekdays` moves a date, never to an earlier day or by more than two. Rules 1 to 3, 5
    and 10 hold of the dates as they're listed.
12. Given the same inputs and no log, windows that follow one another never list a date twice, or
    lose one between them.
13. No report is made from an input that has text under an empty heading, or whose otherwise sound
    rows were run together by two stray quotes. The one exception, which the office has accepted, is
    when a quoted cell between the two begins and ends with a comma, such as `","`. That can pair
    off with both of them, and leave cells that can't be told from honest ones.
14. A report never ignores a log, table or date that the command line names.

## Other rules
Dates:
- A date may fall on the origin or on the ceiling, and a review on the day of declassification. No
  code has a minimum period.
- A date that breaks a rule is reported as it was computed, and is never moved to fit. Its file,
  like a rejected one, is never due or overdue, even if its other date is fine.
- A negative review or declassification period is computed as written. Only the file's two dates are
  checked, so the period isn't reported if another of the file's codes hides it.
- If several codes give the same date, the report names the one that comes first on the file.

Ids and codes:
- Spaces around the values in the export and the log are dropped.
- Two ids, in the export or the log, are the same if they differ only in invisible characters, in
  the kind of a space or in how an accent is encoded. An id with nothing visible is no id. Ids that
  differ in case, in the kind of hyphen or in the number of spaces are different files.
- If an id is on several rows of the export, all are rejected, since one might release what another
  covers. A file is also rejected if it has no id, no codes or a bad origin, or if the module fails
  on it, as when one of its codes has a period that isn't a whole number.
- Two codes in the table are the same if they would be as ids.
- A file's codes are matched exactly, including case. An empty code, as in `A;;B` or `A;`, is an
  unknown one. Positions count from 1.

Reading the inputs:
- There's no report if any CSV file is malformed, lacks a column or names one twice, if the table
  has a bad code, rank or ceiling, or if the module takes over 30 seconds on one question. Loading
  the table has no time limit. A date under a code that its file doesn't have gives exit code 101.
- A repeated option is refused even if it has the same value, but `--weekdays` may be repeated.
- Links are followed to decide whether the export or the log is in the exemption folder.
- Below the header, rows whose cells are all empty are skipped. Above it, only blank lines are.
- When text is looked for under an empty heading, a heading or a cell with nothing visible is empty,
  even if it has tabs, no-break spaces or zero-width characters. Two headings of the very same
  spaces are still refused as a repeated name.
- A cell or a heading may hold other rows if it has a line break (LF, CR LF or a lone CR) and at
  least as many commas as separate the header's columns. So may a heading with no rows below it, if
  its line break splits the header into a sound header and a row of the same width.
- The message for such a cell, or for text under an empty heading, names the input and the line on
  which the row begins.
- A near miss for `repeat_days` is any other heading whose letters alone spell `repeatdays`, in any
  case. It's refused even without a log, or beside the correct heading.
- A number in the table is ASCII digits, which may have a sign, a fraction of zero as in `10.0`, and
  spaces around them. `1_0`, `1e1` and `1,000` aren't numbers. Nor is `9.000`, with exactly three
  zeros, which could mean nine or nine thousand. Only a rank or a ceiling may be written as `1e+3`.

The report:
- The due and overdue lists are in order of day, and then of the export, and a file may be in both.
  The others are in their input's order. A list counts files by their rows in the export, so an id
  on two rows counts twice.
- It shows an invisible or unprintable character, or an unusual space, by its number, as in
  `LOW<U+200E>`. A letter that only looks like another, such as a Cyrillic A, is printed as it is.
- A date outside the years 0000 to 9999 is printed as `day N`, where day 0 is 1970-01-01.
- An id may be of any length, so one very long id widens every row of its list.

With a log:
- A row isn't used if it has no id, its file isn't in the export, its date is bad, its action is
  unknown, or its date is before the origin. It's listed whatever its date, with only the first of
  those. The origin is only checked if the file has one row in the export, with a valid origin.
- Any other row after `--to` is silently ignored. So is one whose year is mistyped into the future,
  even if it records an early release.
- No log clears or changes a file that's rejected or breaks a rule without it.
- The earliest release counts, however late it was. One before the declassification date breaks the
  rules, under the declassification's code, unless there's a review on or before the day of release.
- Any review, early or late, settles an unreleased file's first review, and only the next is listed.
  A next review that isn't after the latest breaks the rules, even if it's also after the
  declassification date. Any other after that date is dropped, however far off it is.
- A `repeat_days` of only spaces is empty. Any other that isn't a whole number rejects a file, but
  only one whose next review has to be computed.

With `--weekdays`:
- Dates are put off last, so breaches, early releases and next reviews go by the dates before that.
  The new date decides whether a row is due, overdue or not listed yet, and its place in the list.
  The window, origins and the log's dates never move.
- Monday may be the ceiling itself. If it's past the ceiling, the date doesn't move at all, even
  from Saturday to Sunday, or back to Friday, when a code still covers the file. It isn't a breach,
  has no mark, and may be overdue on that Monday.
