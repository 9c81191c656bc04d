// The options that the command accepts, and those that it refuses.
import server/scenarios
import ../tables { two_plain_codes }
import ./runs { Inputs, quarter, year_2000 }

test "a window that ends before it begins is refused" with scenarios {
  outcome = Inputs {}.run("--from 2000-01-02 --to 2000-01-01")
  expect outcome.exit_code == 2 and outcome.stderr.contains("--from is after --to")
}

test "a second log, table or date gives no report, in any form" with scenarios {
  (option, value, other) = each(
    ("--log", "log.csv", "empty.csv"),
    ("--exemptions", "testdata/two_plain_codes", "testdata/assorted_codes"),
    ("--from", "2027-01-01", "2027-02-01"),
    ("--to", "2027-03-31", "2027-01-02"),
  )

  inputs = Inputs {
    table: two_plain_codes,
    export: "file,origin,codes\nF1,2027-01-01,A\n",
    log: "file,date,action\nF1,2027-01-03,released\n",
    other_files: [
      ("empty.csv", "file,date,action\n"),
      ("testdata/assorted_codes/codes.csv", tables.assorted_codes.text),
    ],
  }

  spaced = "{inputs.arguments()} {quarter}"
  for once in ["{spaced}", spaced.replace("{option} ", "{option}=")] {
    expect inputs.run_exactly(once).stdout.contains("released on 2027-01-03 with no review")
    for again in ["{option} {other}", "{option}={other}", "{option} {value}"] {
      for command_line in ["{once} {again}", "{again} {once}"] {
        outcome = inputs.run_exactly(command_line)
        expect outcome.exit_code == 2 and outcome.stdout == ""
        expect outcome.stderr.contains("{option} was given twice")
      }
    }
  }
}

test "--weekdays may be repeated" with scenarios {
  inputs = Inputs { table: two_plain_codes, export: "file,origin,codes\nF1,2027-01-02,A\n" }
  once = inputs.run("{quarter} --weekdays")
  expect once.exit_code == 0 and once.stdout.contains("2027-02-01  declassification")
  expect inputs.run("--weekdays {quarter} --weekdays") == once
}

test "--help describes --weekdays, which takes no value" with scenarios {
  expect Inputs {}.run_exactly("--help").stdout
    .contains("--weekdays           put weekend dates off to Monday")
  expect Inputs {}.run("{year_2000} --weekdays=yes").exit_code == 2
}
