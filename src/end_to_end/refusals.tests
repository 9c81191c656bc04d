// Runs that end with a message and exit code 2, and give no report.
import server/scenarios { CommandResult }
import ../calculator { Calculators }
import ../tables { Table, assorted_codes, two_plain_codes }
import ./runs { Inputs, quarter, year_2000 }

fn refusal(message: Str) -> CommandResult {
  CommandResult { exit_code: 2, stderr: "declass: {message}\n" }
}

// Each test of a slip changes one of these.
const sound = Inputs { table: two_plain_codes, export: "file,origin,codes\nF1,2027-01-01,A\n" }

// The command refuses a bad table before Python reads it, so this needs no copy in testdata/.
fn with_bad_table(text: Str) -> Inputs { Inputs { ..sound, table: Table { ..sound.table, text } } }

// ## Inputs that can't be read

test "an export that can't be read gives no report" with scenarios {
  inputs = Inputs { export: "file,origin,codes\nF-1,2000-01-01,LOW\nF-2,2000-01-01,LOW,HIGH\n" }
  expect inputs.run(year_2000) == refusal(
    "can't read the export: a row has a different number of cells than the header, on line 3"
  )
}

test "an export that's missing or empty doesn't pass for a clean one" with scenarios {
  expect sound.run_exactly("missing/{sound.arguments()} {year_2000}")
    == refusal("can't read the export: \"missing/export.csv\": no such file or folder")

  expect Inputs { export: "" }.run(year_2000)
    == refusal("can't read the export: there's no column named file")
}

test "a log that's missing, malformed or short of a column gives no report" with scenarios {
  inputs = Inputs { export: "file,origin,codes\nF,2000-01-01,LOW\n" }
  expect inputs.run("{year_2000} --log log.csv")
    == refusal("can't read the log: \"log.csv\": no such file or folder")

  expect Inputs { ..inputs, log: "file,date,action\nF,2000-01-02\n" }.run(year_2000) == refusal(
    "can't read the log: a row has a different number of cells than the header, on line 2"
  )

  expect Inputs { ..inputs, log: "file,date\n" }.run(year_2000)
    == refusal("can't read the log: there's no column named action")
}

test "a table that can't be read gives no report" with scenarios {
  expect with_bad_table("code,rank,ceiling_days\nA,1,5\nA,2,9\n").run(year_2000)
    == refusal("can't read the exemption table: code A is listed twice")
}

test "a table with no ceilings gives no report" with scenarios {
  inputs = with_bad_table("code,rank,review_days,declassify_days\nA,1,10,28\n")
  fault = "ceiling_days: there's no column with this name"
  hint = "no field matches 'review_days' or 'declassify_days'"
  expect inputs.run(quarter)
    == refusal("can't read the exemption table: {fault} ({hint}), on line 1")
}

// ## Slips that could give a clean but wrong report

test "text under an empty heading gives no report" with scenarios {
  export = "file,origin,codes,\nF0,2027-01-01,A,\nF1,2027-01-01,A,B\n"
  expect Inputs { ..sound, export }.run(quarter)
    == refusal("can't read the export: line 3 has text in column 4, which has no heading")

  log = "file,date,action,\nF1,2027-01-03,reviewed,released\n"
  expect Inputs { ..sound, log }.run(quarter)
    == refusal("can't read the log: line 2 has text in column 4, which has no heading")

  codes = "code,rank,review_days,declassify_days,ceiling_days, \nA,1,5,9,125,10950\n"
  expect with_bad_table(codes).run(quarter)
    == refusal("can't read the exemption table: line 2 has text in column 6, which has no heading")
}

const advice = "has a cell that may hold other rows, so look for a stray quote in column"

test "rows that ditto marks run together give no report" with scenarios {
  export = "file,origin,codes,title\nF1,2027-01-01,A,\"\nF2,2027-01-02,B,\"\n"
  expect Inputs { ..sound, export }.run(quarter)
    == refusal("can't read the export: line 2 {advice} 4")

  log = """
    file,by,date,action
    F1,Desk 1,2027-01-05,reviewed
    F1,",2027-01-03,released
    F1,",2027-01-06,reviewed
    """
  expect Inputs { ..sound, log }.run(quarter) == refusal("can't read the log: line 3 {advice} 2")

  codes = """
    code,rank,review_days,declassify_days,ceiling_days,note
    A,1,10,28,60,"
    B,2,0,30,30,"

    """
  expect with_bad_table(codes).run(quarter)
    == refusal("can't read the exemption table: line 2 {advice} 6")
}

test "a header that has swallowed the only row gives no report" with scenarios {
  log = "file,date,action,\"by\nF1\",2027-01-03,released,Desk 1\n"
  expect Inputs { ..sound, log }.run(quarter) == refusal("can't read the log: line 1 {advice} 4")
}

test "a misspelled repeat_days gives no report, with a log or without" with scenarios {
  inputs = with_bad_table(two_plain_codes.text.replace("repeat_days", "Repeat_days"))
  expected = refusal(
    "can't read the exemption table: the heading \"Repeat_days\" has to be exactly repeat_days"
  )
  log = "file,date,action\nF1,2027-01-03,reviewed\n"
  expect Inputs { ..inputs, log }.run(quarter) == expected
  expect inputs.run(quarter) == expected
}

test "a code that's in the table twice, unseen, gives no report" with scenarios {
  expect with_bad_table("{two_plain_codes.text}A\u{a0},3,100,9000,9000,\n").run(quarter) == refusal(
    "can't read the exemption table: code \"A\" is listed twice, the second time as \"A<U+00A0>\""
  )
}

// ## What Python can read, and what it answers

test "an export in the exemption folder, or below it, is refused" with scenarios {
  path = "{sound.table.folder}/{each("", "2027/")}export.csv"
  inputs = Inputs { ..sound, other_files: [(path, sound.export)] }
  expect inputs.run_exactly("{path} --exemptions {sound.table.folder} {year_2000}")
    == refusal("the export is in the exemption folder, which Python can read")
}

test "a log in the exemption folder is refused" with scenarios {
  path = "{sound.table.folder}/log.csv"
  inputs = Inputs { ..sound, other_files: [(path, "file,date,action\nF1,2027-01-11,reviewed\n")] }
  expect inputs.run("{quarter} --log {path}")
    == refusal("the log is in the exemption folder, which Python can read")
}

test "a table that's replaced between the two readings gives no report" with scenarios {
  // The file is past its ceiling by this table and by Python's. It would pass with this table's
  // ceiling and Python's dates.
  text = """
    code,rank,review_days,declassify_days,ceiling_days
    HIGH,3,20,200,450
    LONG,2,30,500,500
    """
  inputs = Inputs {
    table: Table { ..assorted_codes, text },
    export: "file,origin,codes\nF,2000-01-01,HIGH;LONG\n",
  }

  expect inputs.run(year_2000)
    == refusal("the exemption table changed while it was being read, so run this again")
}

test "a module that doesn't answer gives no report" with scenarios {
  inputs = Inputs { export: "file,origin,codes\nF-1,2000-01-01,NEW\nF-2,2000-01-01,LOW\n" }
  Calculators.dates.answer_next(:timed_out)
  expect inputs.run(year_2000) == refusal("the module gave no answer for the file on line 3")
}

test "a module that gives no next review in time gives no report" with scenarios {
  inputs = Inputs {
    export: "file,origin,codes\nF-1,2000-01-01,LOW\nF-2,2000-01-01,LOW\n",
    log: "file,date,action\nF-2,2000-01-11,reviewed\n",
  }

  Calculators.next_review.answer_next(:timed_out)
  expect inputs.run(year_2000) == refusal("the module gave no answer for the file on line 3")
}
