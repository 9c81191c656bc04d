import grants
import sim
import tasks
import ./calculator { Calculators }
import ./rules { Deadline }

const table_bytes: [u8] = embed "../testdata/exemptions/codes.csv"

// The rows have the columns file, origin and codes. 1970-01-01 is day 0.
fn outcomes(rows: Str) -> List<Outcome> {
  known = Exemptions.parse(table_bytes.utf8_lossy())
  python = Calculator.open(grants.readable("testdata/exemptions"))
  assess_all(export.parse("file,origin,codes\n{rows}"), known, python).map(file => file.outcome)
}

fn dates_from(code: Str, review: Int, declassification: Int) -> Dates {
  Dates {
    review: Deadline { day: review, code },
    declassification: Deadline { day: declassification, code },
  }
}

test "a file may be declassified on its ceiling" {
  expect outcomes("F,1970-01-02,LOW") == [:scheduled(dates_from("LOW", 11, 101))]
}

test "the ceiling is the most restrictive code's, even if another code's is later" {
  expect outcomes("F,1970-01-01,LONG;HIGH") is [:in_breach(finding)]
    and finding.breaches == [:past_ceiling(:declassification)]
    and (finding.ceiling, finding.ceiling_code) == (300, "HIGH")
    and finding.dates.declassification == Deadline { day: 400, code: "LONG" }
}

test "a less restrictive code's ceiling doesn't apply" {
  expect outcomes("F,1970-01-01,LOW;HIGH") is [:scheduled(dates)]
    and dates.declassification.day == 200
}

test "the module isn't asked about a file with an unknown code" {
  expect outcomes("F,1970-01-01,LOW;NEW")
    == [:rejected([:unknown_code(UnknownCode { text: "NEW", position: 2 })])]
  expect Calculators.dates never called
}

test "all that's wrong with a row is reported" {
  expect outcomes(",1970-02-30,") == [:rejected([:no_id, :bad_origin, :no_codes])]
}

test "a file that's in the export twice is never scheduled" {
  expect outcomes("F,1970-01-01,LOW\nG,1970-01-01,LOW\nF,1970-01-01,HIGH")
    is [:rejected([:repeated_id]), :scheduled(_), :rejected([:repeated_id])]
}

test "an invisible mark doesn't make a second file of one that's in the export twice" {
  expect outcomes("F,1970-01-01,LOW\nF\u{200e},1970-01-01,HIGH")
    == [:rejected([:repeated_id]), :rejected([:repeated_id])]
}

test "a file that the module fails on doesn't hold up the next" {
  expect outcomes("F,1970-01-01,BLANK\nG,1970-01-01,LOW")
    is [:rejected([:module_failed(_)]), :scheduled(_)]
}

test "a wrong answer from the module is kept off the schedule" {
  (review, declassification) = each((-1, 100), (10, 101), (51, 50), (0, Int.max_value()))
  wrong = dates_from("LOW", review, declassification)
  Calculators.dates.answer_next(:ok(wrong))
  expect outcomes("F,1970-01-01,LOW") is [:in_breach(finding)] and finding.dates == wrong
}

test "a module that doesn't answer ends the run" {
  Calculators.dates.answer_next(each(:timed_out, :canceled, :malformed))
  expect outcomes("F,1970-01-01,LOW") fails Unanswered { line: 2 }
}

test "a date from a code that the file doesn't have stops the run" {
  sim.allow_panics(1)
  Calculators.dates.answer_next(:ok(dates_from("DEFAULT", 10, 100)))
  expect tasks.isolated(() => outcomes("F,1970-01-01,LOW")) fails tasks.StopReport { .. }
}
