import ./export { Entry }
import ./rules { Dates }
import ./schedule { Outcome }

// Day 0 was a Thursday.
const friday = 8
const saturday = 9
const sunday = 10
const monday = 11

// What becomes of a file whose origin is day 0. The ceiling is that of TOP, which outranks the code
// that its dates come from.
fn after_putting_off(outcome: Outcome, ceiling: Int) -> Outcome {
  known = Exemptions.parse("code,rank,ceiling_days\nTOP,2,{ceiling}\nLOW,1,50")
  entry = Entry { line: 2, id: "F", origin: "1970-01-01", codes: ["LOW", "TOP"] }
  put_off_all([File { entry, outcome }], known)[0].outcome
}

fn low(day: Int) -> Deadline { Deadline { day, code: "LOW" } }

fn scheduled(review: Int, declassification: Int) -> Outcome {
  :scheduled(Dates { review: low(review), declassification: low(declassification) })
}

test "a weekend date is put off to Monday, which may be the ceiling" {
  (day, ceiling) = (each(saturday, sunday), each(monday, 100))
  expect after_putting_off(scheduled(day - 7, day), ceiling) == scheduled(monday - 7, monday)
  expect after_putting_off(:reviews_done(low(day)), ceiling) == :reviews_done(low(monday))
}

test "a date from Monday to Friday stays" {
  day = each(monday - 7..=friday)
  expect after_putting_off(scheduled(day, day + 7), 100) == scheduled(day, day + 7)
}

test "a date stays on its weekend if Monday is past the ceiling" {
  (day, ceiling) = each((saturday, saturday), (saturday, sunday), (sunday, sunday))
  expect after_putting_off(scheduled(saturday, day), ceiling) == scheduled(saturday, day)
  expect after_putting_off(scheduled(saturday - 7, day), ceiling) == scheduled(monday - 7, day)
  expect after_putting_off(:reviews_done(low(day)), ceiling) == :reviews_done(low(day))
}

test "only the most restrictive code's ceiling holds a date back" {
  expect after_putting_off(scheduled(friday, saturday + 70), 100) == scheduled(friday, monday + 70)
}

test "a weekend date in a breach stays" {
  breach: Outcome = :in_log_breach(:unreviewed_release(saturday, low(sunday)))
  expect after_putting_off(breach, 100) == breach
}
