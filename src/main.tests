// These run the real main and the real Python module. Main reads a simulated disk and Python reads
// testdata/, so both are given the same table.
import server/scenarios { CommandResult, run_command, write_file }

const table_bytes: [u8] = embed "../testdata/exemptions/codes.csv"
const table_path = "testdata/exemptions/codes.csv"
const inputs = "export.csv --exemptions testdata/exemptions"
const year_2000 = "{inputs} --from 2000-01-01 --to 2000-12-31"

fn with_export(rows: Str, scene: fn()) {
  text = "file,origin,codes\n{rows}"
  files = [("export.csv", text.bytes), (table_path, table_bytes)]
  scenarios.run(main, autostart: false, files: files, scene)
}

test "a clean export lists what's due, and exits with 0" with scenarios {
  with_export("F-1,2000-01-01,HIGH;LOW\nF-2,1999-12-01,LOW\nF-3,1990-01-01,LOW\n", () => {
    stdout = """
      Due from 2000-01-01 to 2000-12-31: 2 files
      Date        For               File  Code
      2000-01-11  review            F-1   LOW
      2000-03-10  declassification  F-2   LOW
      2000-07-19  declassification  F-1   HIGH

      Breaking the rules: 0 files

      Rejected: 0 files

      """
    expect run_command(year_2000) == CommandResult { stdout }
  })
}

test "a breach is listed with its code, in or out of the window, and is never due" with scenarios {
  with_export("F-1,2000-01-01,HIGH;LONG;BACK\nF-2,1980-01-01,LATE\n", () => {
    stdout = """
      Due from 2000-01-01 to 2000-12-31: 0 files

      Breaking the rules: 2 files
      Line  File  Code  Problem
      2     F-1   BACK  review on 1999-12-31 is before the origin, 2000-01-01
      2     F-1   LONG  declassification on 2001-02-04 is past the ceiling of HIGH, 2000-10-27
      3     F-2   LATE  review on 1980-03-31 is after declassification under LATE, 1980-03-21

      Rejected: 0 files

      """
    expect run_command(year_2000) == CommandResult { exit_code: 1, stdout }
  })
}

test "a rejected file is listed with each reason, and the rest are still scheduled" with scenarios {
  rows = """
    F-1,2000-01-01,LOW;low;;NEW
    ,1/1/2000,
    F-2,2000-01-01,LOW
    F-2,2000-01-01,HIGH
    F-3,2000-01-01,BLANK
    F-4,2000-12-21,LOW
    """
  with_export(rows, () => {
    stdout = """
      Due from 2000-01-01 to 2000-12-31: 1 file
      Date        For     File  Code
      2000-12-31  review  F-4   LOW

      Breaking the rules: 0 files

      Rejected: 5 files
      Line  File  Problem
      2     F-1   unknown code "low" at position 2
      2     F-1   unknown code "" at position 3
      2     F-1   unknown code "NEW" at position 4
      3           no file id
      3           origin "1/1/2000" isn't a date written as YYYY-MM-DD
      3           no exemption codes
      4     F-2   the file is in the export more than once
      5     F-2   the file is in the export more than once
      6     F-3   the module failed: ValueError: review_days of code 'BLANK' isn't a whole number

      """
    expect run_command(year_2000) == CommandResult { exit_code: 1, stdout }
  })
}

test "a leap day counts as one day, like any other" with scenarios {
  with_export("LEAP,2024-02-20,LOW\nPLAIN,2023-02-20,LOW\n", () => {
    stdout = run_command("{inputs} --from 2023-01-01 --to 2024-12-31").stdout
    expect stdout.contains("2024-03-01  review            LEAP")
    expect stdout.contains("2023-03-02  review            PLAIN")
  })
}

test "a date past the end of the calendar is reported as a day number" with scenarios {
  with_export("F,9999-12-31,HIGH;LONG\n", () => {
    expect run_command(year_2000).stdout
      .contains("day 2933296 is past the ceiling of HIGH, day 2933196")
  })
}

test "a line break in the export can't forge a line of the report" with scenarios {
  with_export("\"F\nforged\",2000-01-01,LOW\n", () => {
    expect run_command(year_2000).stdout.contains("F\u{fffd}forged")
  })
}

fn refusal(message: Str) -> CommandResult {
  CommandResult { exit_code: 2, stderr: "declass: {message}\n" }
}

test "an export that can't be read gives no report" with scenarios {
  with_export("F-1,2000-01-01,LOW\nF-2,2000-01-01,LOW,HIGH\n", () => {
    expect run_command(year_2000) == refusal(
      "can't read the export: a row has a different number of cells than the header, on line 3"
    )
  })
}

test "a table that can't be read gives no report" with scenarios {
  with_export("", () => {
    write_file(table_path, "code,rank,ceiling_days\nA,1,5\nA,2,9\n")
    expect run_command(year_2000)
      == refusal("can't read the exemption table: code A is listed twice")
  })
}

test "a window that ends before it begins is refused" with scenarios {
  with_export("", () => {
    outcome = run_command("{inputs} --from 2000-01-02 --to 2000-01-01")
    expect outcome.exit_code == 2 and outcome.stderr.contains("--from is after --to")
  })
}
