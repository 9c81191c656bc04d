import sim
import tasks
import ./calculator { Calculators }
import ./tables { assess_rows, open_calculator }

// What becomes of a file whose origin is day 0, after these actions on these days. With the code
// LOW, its first review is on day 10 and its declassification on day 100, and reviews repeat after
// 7 days.
fn outcome(codes: Str, actions: [(log.Action, Int)]) -> Outcome {
  python = open_calculator()
  files = assess_rows("F,1970-01-01,{codes}", python)
  rows = actions.map(((action, day)) => {
    log.Row { line: 2, id: "F", date: days.format(day), action: action.name }
  })

  logged = log.sift(rows, files.map(file => file.entry), 1000)
  update_all(files, logged, python)[0].outcome
}

fn low(day: Int) -> Deadline { Deadline { day, code: "LOW" } }

test "a file that isn't in the log keeps its dates" {
  expect outcome("LOW", []) == :scheduled(Dates { review: low(10), declassification: low(100) })
}

test "a release on or after the declassification date needs no review" {
  expect outcome("LOW", [(:released, each(100, 101, 1000))]) == :released
}

test "an early release needs a review on or before its day" {
  expect outcome("LOW", [(:reviewed, each(0, 99)), (:released, 99), (:reviewed, 100)]) == :released

  breach: Outcome = :in_log_breach(:unreviewed_release(99, low(100)))
  expect outcome("LOW", [(:released, 99)]) == breach
  expect outcome("LOW", [(:released, 99), (:reviewed, 100)]) == breach
}

test "a later release doesn't make up for an early one" {
  expect outcome("LOW", [(:released, 100), (:reviewed, 60), (:released, 50)])
    == :in_log_breach(:unreviewed_release(50, low(100)))
}

test "the log doesn't clear a file that's rejected or in breach" {
  codes = each("NEW", "BLANK", "LATE", "HIGH;LONG")
  expect outcome(codes, [(each(log.Action.all), each(5, 500))]) == outcome(codes, [])
}

test "the next review follows the latest, whether that was early or late" {
  latest = each(0, 10, 50, 93)
  expect outcome("LOW", [(:reviewed, latest), (:reviewed, 0)])
    == :scheduled(Dates { review: low(latest + 7), declassification: low(100) })
}

test "a next review after the declassification date is dropped" {
  expect outcome("LOW", [(:reviewed, each(94, 100, 500))]) == :reviews_done(low(100))
  expect outcome("RARE", [(:reviewed, 5)]) == :reviews_done(Deadline { day: 100, code: "RARE" })
}

test "a file whose codes call for no repeat has one review" {
  expect outcome("ONCE", [(:reviewed, 5)]) == :reviews_done(Deadline { day: 100, code: "ONCE" })
}

test "a next review that isn't after the latest is a breach, even past declassification" {
  day = each(5, 500)
  expect outcome("LOW;STUCK", [(:reviewed, day)])
    == :in_log_breach(:repeat_too_soon(Deadline { day, code: "STUCK" }, day))
}

test "a bad repeat only rejects a file whose next review is needed" {
  expect outcome("VAGUE", []) is :scheduled(_)
  expect outcome("VAGUE", [(:reviewed, 5), (:released, 6)]) == :released
  expect Calculators.next_review never called
  expect outcome("VAGUE", [(:reviewed, 5)]) is :rejected([:module_failed(_)])
}

test "a wrong answer from the module is kept off the schedule" {
  wrong = low(each(Int.min_value(), -1, 49))
  Calculators.next_review.answer_next(:ok(wrong))
  expect outcome("LOW", [(:reviewed, 50)]) == :in_log_breach(:repeat_too_soon(wrong, 50))
}

test "a module that doesn't answer ends the run" {
  Calculators.next_review.answer_next(each(:timed_out, :canceled, :malformed))
  expect outcome("LOW", [(:reviewed, 5)]) fails Unanswered { line: 2 }
}

test "a next review from a code that the file doesn't have stops the run" {
  sim.allow_panics(1)
  Calculators.next_review.answer_next(:ok(Deadline { day: 12, code: "DEFAULT" }))
  expect tasks.isolated(() => outcome("LOW", [(:reviewed, 5)])) fails tasks.StopReport { .. }
}
