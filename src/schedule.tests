import sim
import tasks
import unicode
import ./calculator { Calculators }
import ./rules { Deadline }
import ./tables { assess_rows, open_calculator }

// The rows have the columns file, origin and codes. 1970-01-01 is day 0.
fn outcomes(rows: Str) -> List<Outcome> {
  assess_rows(rows, open_calculator()).map(file => file.outcome)
}

fn dates_from(code: Str, review: Int, declassification: Int) -> Dates {
  Dates {
    review: Deadline { day: review, code },
    declassification: Deadline { day: declassification, code },
  }
}

test "a file may be declassified on its ceiling" {
  expect outcomes("F,1970-01-02,LOW") == [:scheduled(dates_from("LOW", 11, 101))]
}

test "the ceiling is the most restrictive code's, even if another code's is later" {
  expect outcomes("F,1970-01-01,LONG;HIGH") is [:in_breach(finding)]
    and finding.breaches == [:past_ceiling(:declassification)]
    and (finding.limits.ceiling, finding.limits.ceiling_code) == (300, "HIGH")
    and finding.dates.declassification == Deadline { day: 400, code: "LONG" }
}

test "a less restrictive code's ceiling doesn't apply" {
  expect outcomes("F,1970-01-01,LOW;HIGH") is [:scheduled(dates)]
    and dates.declassification.day == 200
}

test "the module isn't asked about a file with an unknown code" {
  expect outcomes("F,1970-01-01,LOW;NEW")
    == [:rejected([:unknown_code(UnknownCode { text: "NEW", position: 2 })])]
  expect Calculators.dates never called
}

test "all that's wrong with a row is reported" {
  expect outcomes(",1970-02-30,") == [:rejected([:no_id, :bad_origin, :no_codes])]
}

test "a file that's in the export twice is never scheduled" {
  expect outcomes("F,1970-01-01,LOW\nG,1970-01-01,LOW\nF,1970-01-01,HIGH")
    is [:rejected([:repeated_id]), :scheduled(_), :rejected([:repeated_id])]
}

test "an invisible mark doesn't make a second file of one that's in the export twice" {
  expect outcomes("F,1970-01-01,LOW\nF\u{200e},1970-01-01,HIGH")
    == [:rejected([:repeated_id]), :rejected([:repeated_id])]
}

fn outcomes_of_ids(ids: [Text]) -> List<Outcome> {
  outcomes(ids.map(id => "\"{id}\",1970-01-01,LOW\n").join(""))
}

// The two ids of each pair look the same, and no two pairs do.
fn expect_one_file_each(pairs: [(Text, Text)]) {
  found = outcomes_of_ids(pairs.flat_map(pair => [pair.0, pair.1]))
  expect pairs.size > 0 and found.size == 2 * pairs.size
  expect found.count(outcome => outcome != :rejected([:repeated_id])) == 0
}

fn chars_where(is_wanted: fn(Char) -> Bool) -> List<Char> {
  var chars = List<Char>()
  for code in 0..=0x10ffff {
    if Char.of(u32(code)) is some(c) and is_wanted(c) { chars.push(c) }
  }

  chars
}

test "no character that can't be seen makes an id, or a new one" {
  unseen = chars_where(c => {
    c.is_space() or unicode.is_default_ignorable(c) or unicode.category(c) is :control
  })

  expect_one_file_each(unseen.map(c => ("F{Int(c)}", "{c}F{Int(c)}")))
  expect_one_file_each(unseen.map(c => ("F{Int(c)}", "F{Int(c)}{c} {c}")))
  expect_one_file_each(unseen.map(c => {
    (if c.is_space() { "F {Int(c)}" } else { "F{Int(c)}" }, "F{c}{Int(c)}")
  }))

  expect outcomes_of_ids(unseen.map(c => "{c}")).all(outcome => outcome == :rejected([:no_id]))
}

test "no way of encoding an accent makes a new id" {
  composed = chars_where(c => unicode.is_letter(c) and unicode.nfd("{c}") != "{c}")
  expect_one_file_each(composed.map(c => ("{Int(c)}{c}", "{Int(c)}{unicode.nfd("{c}")}")))
}

test "ids that can be told apart are different files" {
  ids: List<Text> = ["E1", "e1", "E 1", "E-1", "E01", "É1", "È1", "E¹", "文1", "件1"]
  expect outcomes_of_ids(ids).all(outcome => outcome is :scheduled(_))
}

test "a file that the module fails on doesn't hold up the next" {
  expect outcomes("F,1970-01-01,BLANK\nG,1970-01-01,LOW")
    is [:rejected([:module_failed(_)]), :scheduled(_)]
}

test "a wrong answer from the module is kept off the schedule" {
  (review, declassification) = each((-1, 100), (10, 101), (51, 50), (0, Int.max_value()))
  wrong = dates_from("LOW", review, declassification)
  Calculators.dates.answer_next(:ok(wrong))
  expect outcomes("F,1970-01-01,LOW") is [:in_breach(finding)] and finding.dates == wrong
}

test "a module that doesn't answer ends the run" {
  Calculators.dates.answer_next(each(:timed_out, :canceled, :malformed))
  expect outcomes("F,1970-01-01,LOW") fails Unanswered { line: 2 }
}

test "a date from a code that the file doesn't have stops the run" {
  sim.allow_panics(1)
  Calculators.dates.answer_next(:ok(dates_from("DEFAULT", 10, 100)))
  expect tasks.isolated(() => outcomes("F,1970-01-01,LOW")) fails tasks.StopReport { .. }
}
