// Worked examples of the report's lists, and of how it shows the inputs' text. A test that names no
// table uses `assorted_codes`.
import server/scenarios { CommandResult }
import ../tables { Table }
import ./runs { Inputs, quarter, year_2000 }

test "a clean export lists what's due, and exits with 0" with scenarios {
  inputs = Inputs {
    export: "file,origin,codes\nF-1,2000-01-01,HIGH;LOW\nF-2,1999-12-01,LOW\nF-3,1990-01-01,LOW\n",
  }

  stdout = """
    Due from 2000-01-01 to 2000-12-31: 2 files
    Date        For               File  Code
    2000-01-11  review            F-1   LOW
    2000-03-10  declassification  F-2   LOW
    2000-07-19  declassification  F-1   HIGH

    Breaking the rules: 0 files

    Rejected: 0 files

    """
  expect inputs.run(year_2000) == CommandResult { stdout }
}

test "a breach is listed with its code, in or out of the window, and is never due" with scenarios {
  inputs = Inputs {
    export: "file,origin,codes\nF-1,2000-01-01,HIGH;LONG;BACK\nF-2,1980-01-01,LATE\n",
  }

  stdout = """
    Due from 2000-01-01 to 2000-12-31: 0 files

    Breaking the rules: 2 files
    Line  File  Code  Problem
    2     F-1   BACK  review on 1999-12-31 is before the origin, 2000-01-01
    2     F-1   LONG  declassification on 2001-02-04 is past the ceiling of HIGH, 2000-10-27
    3     F-2   LATE  review on 1980-03-31 is after declassification under LATE, 1980-03-21

    Rejected: 0 files

    """
  expect inputs.run(year_2000) == CommandResult { exit_code: 1, stdout }
}

test "a rejected file is listed with each reason, and the rest are still scheduled" with scenarios {
  export = """
    file,origin,codes
    F-1,2000-01-01,LOW;low;;NEW
    ,1/1/2000,
    F-2,2000-01-01,LOW
    F-2,2000-01-01,HIGH
    F-3,2000-01-01,BLANK
    F-4,2000-12-21,LOW
    """
  inputs = Inputs { export }
  stdout = """
    Due from 2000-01-01 to 2000-12-31: 1 file
    Date        For     File  Code
    2000-12-31  review  F-4   LOW

    Breaking the rules: 0 files

    Rejected: 5 files
    Line  File  Problem
    2     F-1   unknown code "low" at position 2
    2     F-1   unknown code "" at position 3
    2     F-1   unknown code "NEW" at position 4
    3           no file id
    3           origin "1/1/2000" isn't a date written as YYYY-MM-DD
    3           no exemption codes
    4     F-2   the file is in the export more than once
    5     F-2   the file is in the export more than once
    6     F-3   the module failed: ValueError: review_days of code 'BLANK' isn't a whole number

    """
  expect inputs.run(year_2000) == CommandResult { exit_code: 1, stdout }
}

test "a leap day counts as one day, like any other" with scenarios {
  inputs = Inputs { export: "file,origin,codes\nLEAP,2024-02-20,LOW\nPLAIN,2023-02-20,LOW\n" }
  stdout = inputs.run("--from 2023-01-01 --to 2024-12-31").stdout
  expect stdout.contains("2024-03-01  review            LEAP")
  expect stdout.contains("2023-03-02  review            PLAIN")
}

test "a date past the end of the calendar is reported as a day number" with scenarios {
  inputs = Inputs { export: "file,origin,codes\nF,9999-12-31,HIGH;LONG\n" }
  expect inputs.run(year_2000).stdout
    .contains("day 2933296 is past the ceiling of HIGH, day 2933196")
}

test "a line break in the export can't forge a line of the report" with scenarios {
  inputs = Inputs { export: "file,origin,codes\n\"F\nforged\",2000-01-01,LOW\n" }
  expect inputs.run(year_2000).stdout.contains("F<U+000A>forged")
}

test "an unknown code or a bad origin isn't shown as a good one" with scenarios {
  inputs = Inputs { export: "file,origin,codes\nF,\u{200e}2000-01-01,LOW\u{200e}\n" }
  stdout = inputs.run(year_2000).stdout
  expect stdout.contains("origin \"<U+200E>2000-01-01\" isn't a date")
  expect stdout.contains("unknown code \"LOW<U+200E>\" at position 1")
}

const upper_and_lower_case = Table {
  folder: "testdata/upper_and_lower_case",
  text: """
    code,rank,review_days,declassify_days,ceiling_days,repeat
    A,1,10,28,60,5
    a,1,11,27,60,5
    B,2,0,30,30,

    """,
}

test "what only comes near a slip is reported as usual" with scenarios {
  export = """
    file,origin,codes,title,,
    F1,2027-01-01,A,"Cables, maps, notes,
    letters, photographs",,
    F2,2027-01-01,B,"a, b, c, d, e, f, g", ,
    F3,2027-01-01,a,,,
    F4,2027-01-01,A\u{200b},,,
    """
  log = "file,date,action,\nF1,2027-01-03,reviewed,\n"
  stdout = """
    Overdue before 2027-01-01: 0 files

    Due from 2027-01-01 to 2027-03-31: 3 files
    Date        For               File  Code
    2027-01-01  review            F2    B
    2027-01-12  review            F3    a
    2027-01-28  declassification  F3    a
    2027-01-29  declassification  F1    A
    2027-01-31  declassification  F2    B

    Breaking the rules: 0 files

    Rejected: 1 file
    Line  File  Problem
    6     F4    unknown code "A<U+200B>" at position 1

    Log rows not used: 0 rows

    """
  inputs = Inputs { table: upper_and_lower_case, export, log }
  expect inputs.run("{quarter} --weekdays --weekdays") == CommandResult { exit_code: 1, stdout }
}

const tied_ranks = Table {
  folder: "testdata/tied_ranks",
  text: """
    code,rank,review_days,declassify_days,ceiling_days
    WIDE,2,10,40,60
    TIGHT,2,10,20,30
    BACK,1,-1,20,20
    SLOW,1,50,45,40

    """,
}

test "a tie in rank goes to the shorter ceiling, and a file may break several rules"
    with scenarios {
  export = """
    file,origin,codes
    T1,2027-01-01,WIDE;TIGHT
    T2,2027-01-01,WIDE;BACK
    T3,2027-01-01,SLOW
    T4,2027-01-01,SLOW;WIDE
    """
  stdout = """
    Due from 2027-01-01 to 2027-03-31: 1 file
    Date        For               File  Code
    2027-01-11  review            T4    WIDE
    2027-02-15  declassification  T4    SLOW

    Breaking the rules: 3 files
    Line  File  Code  Problem
    2     T1    WIDE  declassification on 2027-02-10 is past the ceiling of TIGHT, 2027-01-31
    3     T2    BACK  review on 2026-12-31 is before the origin, 2027-01-01
    4     T3    SLOW  review on 2027-02-20 is past the ceiling of SLOW, 2027-02-10
    4     T3    SLOW  declassification on 2027-02-15 is past the ceiling of SLOW, 2027-02-10
    4     T3    SLOW  review on 2027-02-20 is after declassification under SLOW, 2027-02-15

    Rejected: 0 files

    """
  inputs = Inputs { table: tied_ranks, export }
  expect inputs.run(quarter) == CommandResult { exit_code: 1, stdout }
}

const two_codes_no_repeats = Table {
  folder: "testdata/two_codes_no_repeats",
  text: """
    code,rank,review_days,declassify_days,ceiling_days
    A,1,10,28,60
    B,2,0,30,30

    """,
}

test "ids that look the same are one file, unless they differ in case" with scenarios {
  export = """
    file,origin,codes
    ,2027-02-29,
    F1,2027-01-01,A;;b
    F2,2027-01-01,A
    F2\u{200b},2027-01-01,B
    f2,2027-01-01,A
    """
  stdout = """
    Due from 2027-01-01 to 2027-03-31: 1 file
    Date        For               File  Code
    2027-01-11  review            f2    A
    2027-01-29  declassification  f2    A

    Breaking the rules: 0 files

    Rejected: 4 files
    Line  File        Problem
    2                 no file id
    2                 origin "2027-02-29" isn't a date written as YYYY-MM-DD
    2                 no exemption codes
    3     F1          unknown code "" at position 2
    3     F1          unknown code "b" at position 3
    4     F2          the file is in the export more than once
    5     F2<U+200B>  the file is in the export more than once

    """
  inputs = Inputs { table: two_codes_no_repeats, export }
  expect inputs.run(quarter) == CommandResult { exit_code: 1, stdout }
}

const one_day_over = Table {
  folder: "testdata/one_day_over",
  text: """
    code,rank,review_days,declassify_days,ceiling_days
    A,1,10,28,60
    OVER,1,10,61,60

    """,
}

test "periods run through a leap day, and past the calendar's end" with scenarios {
  export = """
    file,origin,codes
    LEAP,2028-02-20,A
    PLAIN,2027-02-20,A
    END,9999-12-31,OVER
    """
  stdout = """
    Due from 2027-01-01 to 2028-12-31: 2 files
    Date        For               File   Code
    2027-03-02  review            PLAIN  A
    2027-03-20  declassification  PLAIN  A
    2028-03-01  review            LEAP   A
    2028-03-19  declassification  LEAP   A

    Breaking the rules: 1 file
    Line  File  Code  Problem
    4     END   OVER  declassification on day 2932957 is past the ceiling of OVER, day 2932956

    Rejected: 0 files

    """
  inputs = Inputs { table: one_day_over, export }
  expect inputs.run("--from 2027-01-01 --to 2028-12-31") == CommandResult { exit_code: 1, stdout }
}

const spreadsheet_saved = Table {
  folder: "testdata/spreadsheet_saved",
  text: """
    \u{feff}ceiling_days,note,code,declassify_days,review_days,rank,
    ,,,,,,
    60.0,"two
    lines",A, 28 ,+10,1,
    ,,,,,,
    30,,B,30,0,2,

    """.replace("\n", "\r\n"),
}

test "inputs are read as a spreadsheet saves them" with scenarios {
  export = "\u{feff}codes,file,origin\r\n,,\r\n A ; B , F1 , 2027-01-01 \r\nA,F2,2027-01-02"
  stdout = """
    Due from 2027-01-01 to 2027-03-31: 2 files
    Date        For               File  Code
    2027-01-01  review            F1    B
    2027-01-12  review            F2    A
    2027-01-30  declassification  F2    A
    2027-01-31  declassification  F1    B

    Breaking the rules: 0 files

    Rejected: 0 files

    """
  inputs = Inputs { table: spreadsheet_saved, export }
  expect inputs.run(quarter) == CommandResult { stdout }
}
