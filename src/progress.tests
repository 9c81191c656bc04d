import grants
import ./calculator { Calculator }
import ./exemptions { Exemptions }
import ./export
import ./rules { Dates }

const table_bytes: [u8] = embed "../testdata/exemptions/codes.csv"

// What becomes of a file whose origin is day 0, after these actions on these days. With the code
// LOW, its first review is on day 10 and its declassification on day 100.
fn outcome(codes: Str, actions: [(log.Action, Int)]) -> Outcome {
  known = Exemptions.parse(table_bytes.utf8_lossy())
  python = Calculator.open(grants.readable("testdata/exemptions"))
  entries = export.parse("file,origin,codes\nF,1970-01-01,{codes}")
  rows = actions.map(((action, day)) => {
    log.Row { line: 2, id: "F", date: days.format(day), action: action.name }
  })

  files = schedule.assess_all(entries, known, python)
  update_all(files, log.sift(rows, entries, 1000))[0].outcome
}

fn low(day: Int) -> Deadline { Deadline { day, code: "LOW" } }

test "a file that isn't in the log keeps its dates" {
  expect outcome("LOW", []) == :scheduled(Dates { review: low(10), declassification: low(100) })
}

test "a release on or after the declassification date needs no review" {
  expect outcome("LOW", [(:released, each(100, 101, 1000))]) == :released
}

test "an early release needs a review on or before its day" {
  expect outcome("LOW", [(:reviewed, each(0, 99)), (:released, 99), (:reviewed, 100)]) == :released

  breach: Outcome = :in_log_breach(:unreviewed_release(99, low(100)))
  expect outcome("LOW", [(:released, 99)]) == breach
  expect outcome("LOW", [(:released, 99), (:reviewed, 100)]) == breach
}

test "a later release doesn't make up for an early one" {
  expect outcome("LOW", [(:released, 100), (:reviewed, 60), (:released, 50)])
    == :in_log_breach(:unreviewed_release(50, low(100)))
}

test "the log doesn't clear a file that's rejected or in breach" {
  codes = each("NEW", "BLANK", "LATE", "HIGH;LONG")
  expect outcome(codes, [(each(log.Action.all), each(5, 500))]) == outcome(codes, [])
}
