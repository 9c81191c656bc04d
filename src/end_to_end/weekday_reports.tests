// Worked examples of the report with --weekdays. A test that names no table uses `assorted_codes`.
import server/scenarios { CommandResult }
import ../tables { Table }
import ./runs { Inputs }

const roomy_ceilings = Table {
  folder: "testdata/roomy_ceilings",
  text: """
    code,rank,review_days,declassify_days,ceiling_days,repeat_days
    ADMIN,1,1825,3650,5475,
    DIPLO,2,3650,9125,10950,1825

    """,
}

test "a quarter's report, with --weekdays and without" with scenarios {
  export = """
    file,origin,codes
    AD-301,2022-01-19,ADMIN
    AD-302,2022-01-18,ADMIN
    AD-303,2022-01-17,ADMIN
    AD-304,2022-01-16,ADMIN
    FO-102,2002-02-12,ADMIN;DIPLO
    """
  stdout = """
    Due from 2027-01-01 to 2027-03-31: 5 files
    Date        For               File    Code
    2027-01-15  review            AD-304  ADMIN
    2027-01-18  review            AD-301  ADMIN
    2027-01-18  review            AD-302  ADMIN
    2027-01-18  review            AD-303  ADMIN
    2027-02-08  declassification  FO-102  DIPLO

    Breaking the rules: 0 files

    Rejected: 0 files

    """
  unmoved = """
    Due from 2027-01-01 to 2027-03-31: 5 files
    Date        For               File    Code
    2027-01-15  review            AD-304  ADMIN
    2027-01-16  review            AD-303  ADMIN
    2027-01-17  review            AD-302  ADMIN
    2027-01-18  review            AD-301  ADMIN
    2027-02-06  declassification  FO-102  DIPLO

    Breaking the rules: 0 files

    Rejected: 0 files

    """
  inputs = Inputs { table: roomy_ceilings, export }
  window = "--from 2027-01-01 --to 2027-03-31"
  expect inputs.run("{window} --weekdays") == CommandResult { stdout }
  expect inputs.run(window) == CommandResult { stdout: unmoved }
}

const short_periods = Table {
  folder: "testdata/short_periods",
  text: """
    code,rank,review_days,declassify_days,ceiling_days,repeat_days
    A,1,10,28,60,5
    B,1,0,1,60,
    ZERO,1,10,28,60,0
    LATE,1,15,14,60,

    """,
}

test "a Saturday that ends one window is listed in the next" with scenarios {
  export = """
    file,origin,codes
    W1,2026-12-24,A
    W2,2026-12-29,A
    W3,2026-12-30,A
    W4,2027-01-09,B
    W5,2027-01-08,B
    """
  first = """
    Due from 2027-01-04 to 2027-01-09: 3 files
    Date        For     File  Code
    2027-01-04  review  W1    A
    2027-01-08  review  W2    A
    2027-01-08  review  W5    B

    Breaking the rules: 0 files

    Rejected: 0 files

    """
  second = """
    Due from 2027-01-10 to 2027-01-17: 3 files
    Date        For               File  Code
    2027-01-11  review            W3    A
    2027-01-11  review            W4    B
    2027-01-11  declassification  W4    B
    2027-01-11  declassification  W5    B

    Breaking the rules: 0 files

    Rejected: 0 files

    """
  inputs = Inputs { table: short_periods, export }
  expect inputs.run("--from 2027-01-04 --to 2027-01-09 --weekdays")
    == CommandResult { stdout: first }
  expect inputs.run("--from 2027-01-10 --to 2027-01-17 --weekdays")
    == CommandResult { stdout: second }
}

test "dates are put off only after the log has been applied" with scenarios {
  export = """
    file,origin,codes
    L1,2027-01-01,A
    L2,2027-01-06,A
    L3,2026-12-30,A
    L4,2027-01-02,A
    L5,2027-01-02,A
    L6,2027-01-02,A
    """
  log = """
    file,date,action
    L1,2027-01-16,reviewed
    L4,2027-01-25,reviewed
    L5,2027-01-26,reviewed
    L6,2027-01-30,released
    """
  stdout = """
    Overdue before 2027-01-18: 1 file
    Date        For     File  Code
    2027-01-11  review  L3    A

    Due from 2027-01-18 to 2027-02-05: 5 files
    Date        For               File  Code
    2027-01-18  review            L2    A
    2027-01-21  review            L1    A
    2027-01-27  declassification  L3    A
    2027-01-29  declassification  L1    A
    2027-02-01  review            L4    A
    2027-02-01  declassification  L4    A
    2027-02-01  declassification  L5    A
    2027-02-03  declassification  L2    A

    Breaking the rules: 0 files

    Rejected: 0 files

    Log rows not used: 0 rows

    """
  inputs = Inputs { table: short_periods, export, log }
  window = "--from 2027-01-18 --to 2027-02-05 --weekdays"
  expect inputs.run(window) == CommandResult { stdout }
}

test "breaches and rejections keep their weekend dates" with scenarios {
  export = """
    file,origin,codes
    X1,2027-01-02,LATE
    X2,2027-01-02,A
    X3,2027-01-02,ZERO
    X4,2027-01-02,A;Q
    """
  log = """
    file,date,action
    X2,2027-01-24,released
    X3,2027-01-16,reviewed
    """
  stdout = """
    Overdue before 2027-01-01: 0 files

    Due from 2027-01-01 to 2027-02-05: 0 files

    Breaking the rules: 3 files
    Line  File  Code  Problem
    2     X1    LATE  review on 2027-01-17 is after declassification under LATE, 2027-01-16
    3     X2    A     released on 2027-01-24 with no review, before declassification on 2027-01-30
    4     X3    ZERO  review on 2027-01-16 isn't after the last review, 2027-01-16

    Rejected: 1 file
    Line  File  Problem
    5     X4    unknown code "Q" at position 2

    Log rows not used: 0 rows

    """
  inputs = Inputs { table: short_periods, export, log }
  window = "--from 2027-01-01 --to 2027-02-05 --weekdays"
  expect inputs.run(window) == CommandResult { exit_code: 1, stdout }
}

test "a weekend before 1970 is put off too" with scenarios {
  export = """
    file,origin,codes
    OLD,1969-12-27,B
    """
  stdout = """
    Due from 1969-12-01 to 1970-01-31: 1 file
    Date        For               File  Code
    1969-12-29  review            OLD   B
    1969-12-29  declassification  OLD   B

    Breaking the rules: 0 files

    Rejected: 0 files

    """
  inputs = Inputs { table: short_periods, export }
  window = "--from 1969-12-01 --to 1970-01-31 --weekdays"
  expect inputs.run(window) == CommandResult { stdout }
}

test "a declassification on its ceiling stays on its weekend, and is no breach" with scenarios {
  inputs = Inputs { export: "file,origin,codes\nSAT,2000-01-06,LOW\nSUN,2000-01-07,LOW\n" }
  stdout = """
    Due from 2000-01-01 to 2000-04-16: 2 files
    Date        For               File  Code
    2000-01-17  review            SAT   LOW
    2000-01-17  review            SUN   LOW
    2000-04-15  declassification  SAT   LOW
    2000-04-16  declassification  SUN   LOW

    Breaking the rules: 0 files

    Rejected: 0 files

    """
  expect inputs.run("--from 2000-01-01 --to 2000-04-16 --weekdays") == CommandResult { stdout }
}

test "a date that stays on its Sunday is overdue on the Monday" with scenarios {
  inputs = Inputs { export: "file,origin,codes\nSUN,2000-01-07,LOW\n", log: "file,date,action\n" }
  window = "--from 2000-04-17 --to 2000-04-30"
  expect inputs.run("{window} --weekdays").stdout
    .contains("2000-04-16  declassification  SUN   LOW\n\nDue from 2000-04-17")
}

const near_ceilings = Table {
  folder: "testdata/near_ceilings",
  text: """
    code,rank,review_days,declassify_days,ceiling_days
    B,2,0,30,30
    C,2,0,30,32

    """,
}

test "only a date whose ceiling allows Monday is saved from being overdue" with scenarios {
  export = """
    file,origin,codes
    SUN,2027-01-01,B
    SAT,2026-12-31,B
    MON,2026-12-31,C
    """
  log = """
    file,date,action
    SUN,2027-01-04,reviewed
    SAT,2027-01-04,reviewed
    MON,2027-01-04,reviewed
    """
  stdout = """
    Overdue before 2027-02-01: 2 files
    Date        For               File  Code
    2027-01-30  declassification  SAT   B
    2027-01-31  declassification  SUN   B

    Due from 2027-02-01 to 2027-02-28: 1 file
    Date        For               File  Code
    2027-02-01  declassification  MON   C

    Breaking the rules: 0 files

    Rejected: 0 files

    Log rows not used: 0 rows

    """
  inputs = Inputs { table: near_ceilings, export, log }
  expect inputs.run("--from 2027-02-01 --to 2027-02-28 --weekdays") == CommandResult { stdout }
}
