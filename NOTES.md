# Notes

## Open questions
1. **Is it right to refuse one kind of heading that has too few commas?** A stray quote in the
   header that closes further left, in the last row, can swallow an input's only one or two rows:

       file,date,action,"by
       F1",2027-01-03,released,Desk 1

   The office asked that such cells be read as before, but that would break rules 5 and 13. So it's
   refused if there are no rows below, and without those quotes the first line would be a sound
   header and the last a row of the same width.
2. **Is one gap in rule 13 acceptable?** A quoted cell that begins and ends with a comma, such as
   `","`, can pair off with a stray quote on each side of it. That leaves two cells with too few
   commas, which can't be told from honest ones, so they're read as the office asked. F2 is lost:

       file,origin,codes,a,b,c
       F1,2027-01-01,A,x,",y
       F2,2027-01-01,B,",",z,"

## Rules that must always hold
1. No file is scheduled for a date before its origin.
2. No file is scheduled for a date past the ceiling of its most restrictive code.
3. No file is scheduled for review after its declassification.
4. A code that isn't in the registry is rejected with its text and position. It never stands for a
   default, and its file gets no dates.
5. No file goes missing: one that's due in the window is listed, and so is every one that breaks a
   rule, with the code that produced the date. With a log, each outstanding date up to `--to` is
   listed exactly once, unless its file is listed as breaking the rules or rejected.
6. A leap year never shifts a result.
7. The Python module can read no registry data but the exemption table's folder. So an export or a
   log that's in that folder is refused.
8. A report's dates and its ceilings come from one version of the table. If the table changes
   between the command's reading and Python's, there's no report.
9. A log row that doesn't count changes no file's result, nor does the order of the log's rows.
10. A listed repeat review is after the latest review and no later than declassification, whose date
    no log can move.
11. `--weekdays` never brings a date forward, or puts it off by more than two days. Rules 1 to 3, 5
    and 10 hold of the dates as they're listed, and without the option no date moves.
12. Given the same inputs and no log, windows that follow one another never list a date twice, or
    lose one between them.
13. No report is made from an input that has text under an empty heading, or whose otherwise sound
    rows were run together by two stray quotes.
14. A report never ignores a log, table or date that the command line names.

## Other rules
- A date past the ceiling is reported, and isn't moved back to the ceiling, since that would release
  a file that a code still covers.
- No code has a minimum period, so a declassification may be as early as the origin.
- A date may fall on the origin or on the ceiling, and a review on the day of declassification.
- A file that breaks a rule or is rejected is never due or overdue, even if one date is fine.
- Codes are matched exactly, including case. Spaces around the export's ids, origins and codes are
  dropped. An empty code, as in `A;;B` or `A;`, is an unknown one. Positions count from 1.
- A file is also rejected if it has no id, no codes or a bad origin, or if the module fails on it,
  as when one of its codes has a period that isn't a whole number.
- A number in the table is ASCII digits, which may have a sign, a fraction of zero as in `10.0`, and
  spaces around them. `1_0`, `1e1` and `1,000` aren't numbers. Nor is `9.000`, with exactly three
  zeros, which could mean nine or nine thousand. Only a rank or a ceiling may be written as `1e+3`.
- If an id is on several rows, all are rejected, since one might release what another covers.
- If several codes give the same date, the report names the one that comes first on the file.
- A negative review or declassification period is computed as written, and then checked.
- There's no report if any CSV file is malformed or lacks a column, if the table repeats a code or
  has a bad code, rank or ceiling, or if the module takes over 30 seconds on one question. Loading
  the table has no time limit.
- Below the header, rows whose cells are all empty are skipped. Above it, only blank lines are.
- When text is looked for under an empty heading, a heading or a cell with nothing visible is empty,
  even if it has tabs, no-break spaces or zero-width characters. Two headings of the very same
  spaces are still refused as a repeated name.
- When a cell is tested for swallowed rows, LF, CR LF and a lone CR are all line breaks.
- Two ids are the same if they differ only in invisible characters, in the kind of a space or in how
  an accent is encoded. An id with nothing visible is no id. Case counts.
- The report shows an invisible or unprintable character, or an unusual space, by its number, as in
  `LOW<U+200E>`. A letter that only looks like another, such as a Cyrillic A, is printed as it is.
- A date outside the years 0000 to 9999 is printed as `day N`, where day 0 is 1970-01-01.

With a log:
- Its ids, dates and actions lose the spaces around them. Ids match as they do in the export.
- A row isn't used if it has no id, its file isn't in the export, its date is bad, its action is
  unknown, or its date is before the origin. Only the first of those is given. The origin is only
  checked if the file has one row in the export, with a valid origin.
- A row with a problem is listed whatever its date. Any other row after `--to` is silently ignored.
- A file that's rejected or breaks a rule without the log is listed identically with it.
- The earliest release counts. A released file is neither due nor overdue, however late that was.
- A release before the declassification date breaks the rules, under the declassification's code,
  unless there's a review on or before the day of release.
- Any review, early or late, settles an unreleased file's first review. The next is the latest
  review plus the shortest `repeat_days` among its codes, and only that one is listed.
- A next review that isn't after the latest breaks the rules, even if it's also after the
  declassification date. Any other after that date is dropped, however far off it is, and one on
  that very day stays.
- A `repeat_days` that's empty or only spaces calls for no repeat. Any other that isn't a whole
  number rejects a file, but only one whose next review has to be computed.

With `--weekdays`:
- An outstanding date on a Saturday or Sunday is put off to Monday, which may be the ceiling itself.
  If Monday is past the ceiling, the date doesn't move at all, even from Saturday to Sunday, and the
  file isn't in breach. It has no mark, and may be overdue on that Monday. Friday would release a
  file that a code still covers.
- Dates are put off last. Breaches, early releases and next reviews all go by the dates before that.
