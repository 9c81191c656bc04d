// Worked examples of the report with --log. A test that names no table uses `assorted_codes`.
import server/scenarios { CommandResult }
import ../tables { Table }
import ./runs { Inputs, year_2000 }

test "with an empty log, a missed date is overdue, and the exit code is still 0" with scenarios {
  inputs = Inputs {
    export: "file,origin,codes\nF-1,1999-12-21,LOW\nF-2,1999-12-22,LOW\n",
    log: "file,date,action\n",
  }

  stdout = """
    Overdue before 2000-01-01: 1 file
    Date        For     File  Code
    1999-12-31  review  F-1   LOW

    Due from 2000-01-01 to 2000-12-31: 2 files
    Date        For               File  Code
    2000-01-01  review            F-2   LOW
    2000-03-30  declassification  F-1   LOW
    2000-03-31  declassification  F-2   LOW

    Breaking the rules: 0 files

    Rejected: 0 files

    Log rows not used: 0 rows

    """
  expect inputs.run(year_2000) == CommandResult { stdout }
}

test "nothing is overdue before the calendar's first day" with scenarios {
  inputs = Inputs { export: "file,origin,codes\nF,0000-01-01,LOW\n", log: "file,date,action\n" }
  expect inputs.run("--from 0000-01-01 --to 9999-12-31").stdout.starts_with(
    "Overdue before 0000-01-01: 0 files\n\nDue from 0000-01-01 to 9999-12-31: 1 file\n"
  )
}

test "text in the log can't forge a line of the report, or pass for good" with scenarios {
  inputs = Inputs {
    export: "file,origin,codes\nF,2000-01-01,LOW\n",
    log: "file,date,action\n\"F\nforged\",,\nF,2000-01-02,reviewed\u{200e}\n",
  }

  stdout = inputs.run(year_2000).stdout
  expect stdout.contains("F<U+000A>forged")
  expect stdout.contains("unknown action \"reviewed<U+200E>\"")
}

const office_codes = Table {
  folder: "testdata/office_codes",
  text: """
    code,rank,review_days,declassify_days,ceiling_days,repeat_days
    ADMIN,1,1825,3650,3650,
    DIPLO,2,3650,9125,10950,1825
    CRYPTO,3,3650,10950,10950,1095
    SOURCE,2,7300,18250,27375,1825

    """,
}

test "a quarter's report, with the log and without" with scenarios {
  export = """
    file,origin,codes
    FO-101,2002-02-11,DIPLO
    AD-207,2022-01-20,ADMIN
    CY-033,1997-03-30,DIPLO;CRYPTO
    AD-150,2015-06-01,ADMIN
    AD-151,2015-06-01,ADMIN
    SO-009,1990-05-01,SOURCE
    """
  log = """
    file,date,action,by
    FO-101,2022-03-01,reviewed,Desk 2
    FO-101,2012-02-01,reviewed,Desk 1
    AD-207,2027-01-05,reviewed,Desk 2
    CY-033,2024-01-15,reviewed,Desk 3
    AD-151,2025-07-01,released,Desk 1
    SO-009,2015-04-01,reviewed,Desk 3
    """
  stdout = """
    Overdue before 2027-01-01: 2 files
    Date        For               File    Code
    2020-03-30  review            SO-009  SOURCE
    2020-05-30  review            AD-150  ADMIN
    2025-05-29  declassification  AD-150  ADMIN

    Due from 2027-01-01 to 2027-03-31: 2 files
    Date        For               File    Code
    2027-01-14  review            CY-033  CRYPTO
    2027-02-05  declassification  FO-101  DIPLO
    2027-03-23  declassification  CY-033  CRYPTO

    Breaking the rules: 0 files

    Rejected: 0 files

    Log rows not used: 0 rows

    """
  without_log = """
    Due from 2027-01-01 to 2027-03-31: 3 files
    Date        For               File    Code
    2027-01-19  review            AD-207  ADMIN
    2027-02-05  declassification  FO-101  DIPLO
    2027-03-23  declassification  CY-033  CRYPTO

    Breaking the rules: 0 files

    Rejected: 0 files

    """
  inputs = Inputs { table: office_codes, export, log }
  window = "--from 2027-01-01 --to 2027-03-31"
  expect inputs.run(window) == CommandResult { stdout }
  expect Inputs { ..inputs, log: none }.run(window) == CommandResult { stdout: without_log }
}

const assorted_repeats = Table {
  folder: "testdata/assorted_repeats",
  text: """
    code,rank,review_days,declassify_days,ceiling_days,repeat_days
    A,1,10,30,30,5
    B,1,20,25,40,5
    ONCE,1,10,30,30,
    ZERO,1,10,30,30,0
    BAD,1,10,30,30,9.000
    LONG,0,10,50,50,5

    """,
}

test "releases that are early, on time, late and after the window" with scenarios {
  export = """
    file,origin,codes
    R1,2027-01-01,A
    R2,2027-01-01,A
    R3,2027-01-01,B;A
    R4,2027-01-01,A
    R5,2027-01-01,A
    R6,2027-01-01,A
    R7,2027-01-01,A;LONG
    """
  log = """
    file,date,action
    R1,2027-01-31,released
    R2,2027-01-05,released
    R2,2027-01-05,reviewed
    R3,2027-01-30,released
    R4,2027-02-02,released
    R4,2027-01-20,reviewed
    R4,2027-01-19,released
    R5,2027-02-10,released
    R5,2027-02-10,released
    R6,2027-02-11,released
    R7,2027-01-12,reviewed
    R7,2027-01-13,released
    """
  stdout = """
    Overdue before 2027-01-15: 1 file
    Date        For     File  Code
    2027-01-11  review  R6    A

    Due from 2027-01-15 to 2027-02-10: 1 file
    Date        For               File  Code
    2027-01-31  declassification  R6    A

    Breaking the rules: 3 files
    Line  File  Code  Problem
    4     R3    A     released on 2027-01-30 with no review, before declassification on 2027-01-31
    5     R4    A     released on 2027-01-19 with no review, before declassification on 2027-01-31
    8     R7    LONG  declassification on 2027-02-20 is past the ceiling of A, 2027-01-31

    Rejected: 0 files

    Log rows not used: 0 rows

    """
  inputs = Inputs { table: assorted_repeats, export, log }
  window = "--from 2027-01-15 --to 2027-02-10"
  expect inputs.run(window) == CommandResult { exit_code: 1, stdout }
}

test "repeat reviews that are listed, dropped, in breach and rejected" with scenarios {
  export = """
    file,origin,codes
    N1,2027-01-01,A
    N2,2027-01-01,A
    N3,2027-01-01,ONCE;B;A
    N4,2027-01-01,A
    N5,2027-01-01,ONCE
    N6,2027-01-01,A;ZERO
    N7,2027-01-01,A;BAD
    N8,2027-01-01,BAD
    N9,2027-01-01,BAD
    """
  log = """
    file,date,action
    N1,2027-01-26,reviewed
    N1,2027-01-11,reviewed
    N2,2027-01-27,reviewed
    N3,2027-01-10,reviewed
    N4,2027-01-01,reviewed
    N4,2207-01-06,reviewed
    N5,2027-01-02,reviewed
    N6,2027-01-12,reviewed
    N7,2027-01-12,reviewed
    N9,2027-01-12,reviewed
    N9,2027-01-13,released
    """
  stdout = """
    Overdue before 2027-01-15: 2 files
    Date        For     File  Code
    2027-01-06  review  N4    A
    2027-01-11  review  N8    BAD

    Due from 2027-01-15 to 2027-01-31: 6 files
    Date        For               File  Code
    2027-01-15  review            N3    B
    2027-01-31  review            N1    A
    2027-01-31  declassification  N1    A
    2027-01-31  declassification  N2    A
    2027-01-31  declassification  N3    ONCE
    2027-01-31  declassification  N4    A
    2027-01-31  declassification  N5    ONCE
    2027-01-31  declassification  N8    BAD

    Breaking the rules: 1 file
    Line  File  Code  Problem
    7     N6    ZERO  review on 2027-01-12 isn't after the last review, 2027-01-12

    Rejected: 1 file
    Line  File  Problem
    8     N7    the module failed: ValueError: repeat_days of code 'BAD' isn't a whole number

    Log rows not used: 0 rows

    """
  inputs = Inputs { table: assorted_repeats, export, log }
  window = "--from 2027-01-15 --to 2027-01-31"
  expect inputs.run(window) == CommandResult { exit_code: 1, stdout }
}

test "each problem that a log row can have" with scenarios {
  export = """
    file,origin,codes
    F1,2027-01-01,A
    F2,2027-01-01,A
    F3,2027-01-01,X
    F4,2027-01-01,A
    F4,2027-01-02,A
    """
  log = """
    file,date,action
    ,2027-01-12,reviewed
    f1,soon,reviewed
    F1,2027-02-29,done
    F1,2028-01-12,Released
    ,,
    F1,2026-12-31,reviewed
     F2\u{200e} , 2027-01-12 , reviewed 
    F3,2027-01-12,released
    F3,2026-01-12,reviewed
    F4,2026-01-12,released
    """
  stdout = """
    Overdue before 2027-01-12: 1 file
    Date        For     File  Code
    2027-01-11  review  F1    A

    Due from 2027-01-12 to 2027-01-20: 1 file
    Date        For     File  Code
    2027-01-17  review  F2    A

    Breaking the rules: 0 files

    Rejected: 3 files
    Line  File  Problem
    4     F3    unknown code "X" at position 1
    5     F4    the file is in the export more than once
    6     F4    the file is in the export more than once

    Log rows not used: 6 rows
    Line  File  Problem
    2           no file id
    3     f1    the file isn't in the export
    4     F1    date "2027-02-29" isn't a date written as YYYY-MM-DD
    5     F1    unknown action "Released"
    7     F1    date is before the origin, 2027-01-01
    10    F3    date is before the origin, 2027-01-01

    """
  inputs = Inputs { table: assorted_repeats, export, log }
  window = "--from 2027-01-12 --to 2027-01-20"
  expect inputs.run(window) == CommandResult { exit_code: 1, stdout }
}

const no_repeat_column = Table {
  folder: "testdata/no_repeat_column",
  text: """
    code,rank,review_days,declassify_days,ceiling_days
    A,1,10,30,30

    """,
}

test "a table with no repeat_days, and one unused row" with scenarios {
  export = """
    file,origin,codes
    F1,2027-01-01,A
    """
  log = """
    file,date,action
    F1,2027-01-11,reviewed
    F9,2027-01-11,reviewed
    """
  stdout = """
    Overdue before 2027-02-01: 1 file
    Date        For               File  Code
    2027-01-31  declassification  F1    A

    Due from 2027-02-01 to 2027-02-28: 0 files

    Breaking the rules: 0 files

    Rejected: 0 files

    Log rows not used: 1 row
    Line  File  Problem
    3     F9    the file isn't in the export

    """
  inputs = Inputs { table: no_repeat_column, export, log }
  window = "--from 2027-02-01 --to 2027-02-28"
  expect inputs.run(window) == CommandResult { exit_code: 1, stdout }
}
