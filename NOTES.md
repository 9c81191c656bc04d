# Notes

## Open questions
SPEC.md gives no formats and no formula, so these are guesses for the records office to confirm.

1. **Is a ceiling a length of time or a fixed date?** Here it's a number of days after the file's
   origin, which no other code on the file can extend.
2. **Which code is the most restrictive?** The one with the highest `rank` in the exemption table.
   If several share that rank, the one with the shortest ceiling, so that none of theirs is passed.
3. **How do several codes combine?** A file is reviewed when the first of its codes calls for it,
   and declassified when the last of them lapses. A date past the ceiling is reported, and isn't
   moved back to the ceiling, since that would release a file that a code still covers.
4. **Does the export hold day numbers?** Here dates are read and printed as YYYY-MM-DD. They're
   whole day numbers everywhere in between, and the table's periods are in days, never years.
5. **Should overdue files be listed?** The export doesn't say which reviews were done, so only
   dates in the window are listed. An earlier `--from` shows older ones.

## Rules that must always hold
1. No file is scheduled for a date before its origin.
2. No file is scheduled for a date past the ceiling of its most restrictive code.
3. No file is scheduled for review after its declassification.
4. A code that isn't in the registry is rejected with its text and position. It never stands for a
   default, and its file gets no dates.
5. No file goes missing: one that's due in the window is listed, and so is every one that breaks a
   rule, with the code that produced the date.
6. A leap year never shifts a result.
7. The Python module can read no registry data but the exemption table's folder.
