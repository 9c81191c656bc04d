# Notes

## Open questions
SPEC.md gives no formats and no formula, so these are guesses for the records office to confirm.

1. **Is a ceiling a length of time or a fixed date?** Here it's a number of days after the file's
   origin, which no other code on the file can extend.
2. **Which code is the most restrictive?** The one with the highest `rank` in the exemption table.
   If several share that rank, the one with the shortest ceiling, so that none of theirs is passed.
3. **How do several codes combine?** A file is reviewed when the first of its codes calls for it,
   and declassified when the last of them lapses. A date past the ceiling is reported, and isn't
   moved back to the ceiling, since that would release a file that a code still covers.
4. **Does the export hold day numbers?** Here dates are read and printed as YYYY-MM-DD. They're
   whole day numbers everywhere in between, and the table's periods are in days, never years.
5. **Should overdue files be listed?** The export doesn't say which reviews were done, so only
   dates in the window are listed. An earlier `--from` shows older ones.
6. **Can the registry mark the end of its files?** A file that's cut short can still be valid CSV.
   An export that ends in `A;B` and loses `;B`, or a table whose last period loses a digit, gives an
   early release with no warning. Requiring a final line break would catch a cut inside a row, but
   would refuse some whole files. Only a count or a checksum would catch lost rows.
7. **Is there an earliest day for a release?** Here it's the origin, so a period that's mistyped as
   too short, or a module that answers too early, breaks no rule. A minimum for each code would
   catch both.
8. **Are `FO-1` and `fo-1` one file?** Here they're two, so one can be listed for release while the
   other is still covered. If they're one, both rows should be rejected as repeats.
9. **Must the sandbox stop a hostile module from reading an export in the exemption folder?** Python
   gets the whole folder, as SPEC.md advises, and starts before such an export is refused. Handing
   it only the table's text would close that, and it would then need no folder at all.

## Rules that must always hold
1. No file is scheduled for a date before its origin.
2. No file is scheduled for a date past the ceiling of its most restrictive code.
3. No file is scheduled for review after its declassification.
4. A code that isn't in the registry is rejected with its text and position. It never stands for a
   default, and its file gets no dates.
5. No file goes missing: one that's due in the window is listed, and so is every one that breaks a
   rule, with the code that produced the date.
6. A leap year never shifts a result.
7. The Python module can read no registry data but the exemption table's folder. So an export that's
   in that folder is refused.
8. A report's dates and its ceilings come from one version of the table. If the table changes
   between the command's reading and Python's, there's no report.

## Other rules
- A date may fall on the origin or on the ceiling, and a review on the day of declassification.
- A file that breaks a rule or is rejected is never listed as due, even if one of its dates is fine.
- Codes are matched exactly, including case. Spaces around the export's ids, origins and codes are
  dropped. An empty code, as in `A;;B` or `A;`, is an unknown one. Positions count from 1.
- A file is also rejected if it has no id, no codes or a bad origin, or if the module fails on it,
  as when one of its codes has a period that isn't a whole number.
- A number in the table is ASCII digits, which may have a sign, a fraction of zero as in `10.0`, and
  spaces around them. `1_0`, `1e1` and `1,000` aren't numbers. Nor is `9.000`, with exactly three
  zeros, which could mean nine or nine thousand. Only a rank or a ceiling may be written as `1e+3`.
- If an id is on several rows, all are rejected, since one might release what another covers.
- If several codes give the same date, the report names the one that comes first on the file.
- A negative review or declassification period is computed as written, and then checked.
- There's no report if either CSV file is malformed or lacks a column, if the table repeats a code
  or has a bad code, rank or ceiling, or if the module takes over 30 seconds on one file. Loading
  the table has no time limit.
- Below the header, rows whose cells are all empty are skipped. Above it, only blank lines are.
- Two ids are the same if they differ only in invisible characters, in the kind of a space or in how
  an accent is encoded. An id with nothing visible is no id. Case counts.
- The report shows an invisible or unprintable character, or an unusual space, by its number, as in
  `LOW<U+200E>`. A letter that only looks like another, such as a Cyrillic A, is printed as it is.
- A date outside the years 0000 to 9999 is printed as `day N`, where day 0 is 1970-01-01.
