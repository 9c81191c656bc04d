// Brings each scheduled file up to date with the reviews and releases in the log.
import ./calculator { Calculator, Calculators }
import ./days { Day }
import ./export { Entry }
import ./log { History, Sifted }
import ./rules { Dates, Deadline }
import ./schedule { File, Outcome, Unanswered }

// Whether the outcome is what the office's rules make of a scheduled file with this history.
spec fn follows_log(outcome: Outcome, entry: Entry, dates: Dates, history: History) -> Bool {
  if history.release is some(release) {
    is_unreviewed = if history.first_review is some(review) { review > release } else { true }
    if release < dates.declassification.day and is_unreviewed {
      outcome == :in_log_breach(:unreviewed_release(release, dates.declassification))
    } else {
      outcome is :released
    }
  } else if history.last_review is some(latest) {
    any Calculators.next_review(_, day, codes) returned answer {
      day == latest
        and codes == entry.codes
        and follows_answer(outcome, answer, latest, dates.declassification)
    }
  } else {
    outcome == :scheduled(dates)
  }
}

spec fn follows_answer(
  outcome: Outcome,
  answer: Calculators.next_review,
  latest: Day,
  declassification: Deadline,
) -> Bool {
  match outcome {
    :scheduled(dates) => answer == :ok(dates.review)
      and latest < dates.review.day <= declassification.day
      and dates.declassification == declassification
    :reviews_done(kept) => kept == declassification
      and answer is :ok(next)
      and (if next is some(review) { review.day > max(latest, declassification.day) })
    :in_log_breach(:repeat_too_soon(review, day)) =>
      answer == :ok(review) and day == latest and review.day <= latest
    :rejected(reasons) => answer is :failed(error) and reasons == [:module_failed(error.message)]
    else => false
  }
}

// Whether the outcome is safe from what a log could do to a file with these dates.
spec fn keeps_dates_in_sight(outcome: Outcome, dates: Dates, history: History) -> Bool {
  if outcome is :in_log_breach(_) | :rejected(_) { return true }
  if outcome is :released { return history.release is not none }

  // Its declassification is still outstanding, and hasn't moved.
  outcome.outstanding(:declassification) == dates.declassification and match history.last_review {
    // Its first review stays until there has been one.
    none => outcome.outstanding(:review) == dates.review
    some(latest) => if outcome.outstanding(:review) is some(review) {
      latest < review.day <= dates.declassification.day
    } else {
      true
    }
  }
}

pub fn update_all(take files: List<File>, logged: Sifted, calculator: Calculator) -> List<File> {
  // No file is lost, and one that's rejected or in breach without the log stays exactly as it is.
  claim if succeeds {
    result.size == (old files).size and every at, file in old files {
      result[at].entry == file.entry and (file.outcome is :scheduled(_) or result[at] == file)
    }
  }

  // Each of the others follows the rules for releases and repeat reviews, by its own history.
  claim if succeeds {
    every at, file in old files {
      if file.outcome is :scheduled(dates) {
        follows_log(result[at].outcome, file.entry, dates, logged.history_of(file.entry.id))
      }
    }
  }

  // Whatever the log says and the module answers, no unreleased file drops out of sight.
  claim if succeeds {
    every at, file in old files {
      if file.outcome is :scheduled(dates) {
        keeps_dates_in_sight(result[at].outcome, dates, logged.history_of(file.entry.id))
      }
    }
  }

  // The run is only given up if the module gives no answer.
  claim fails == (Calculators.next_review returned :timed_out | :canceled | :malformed)

  for edit file in files {
    :scheduled(dates) = file.outcome else continue
    file.outcome = update(file.entry, dates, logged.history_of(file.entry.id), calculator)
  }

  files
}

fn update(entry: Entry, dates: Dates, history: History, calculator: Calculator) -> Outcome {
  claim if succeeds { follows_log(result, entry, dates, history) }
  claim if succeeds { keeps_dates_in_sight(result, dates, history) }
  claim fails == (Calculators.next_review returned :timed_out | :canceled | :malformed)

  if history.release is some(release) {
    return after_release(release, history.first_review, dates.declassification)
  }

  last_review = history.last_review else return :scheduled(dates)
  match calculator.next_review(last_review, entry.codes) {
    :ok(next) => after_review(last_review, next, dates.declassification)
    :failed(error) => :rejected([:module_failed(error.message)])
    :timed_out | :canceled | :malformed => fail Unanswered { line: entry.line }
  }
}

fn after_release(release: Day, first_review: Day?, declassification: Deadline) -> Outcome {
  was_reviewed = first_review is some(review) and review <= release
  if was_reviewed or release >= declassification.day { return :released }
  :in_log_breach(:unreviewed_release(release, declassification))
}

fn after_review(last_review: Day, next: Deadline?, declassification: Deadline) -> Outcome {
  review = next else return :reviews_done(declassification)
  if review.day <= last_review { return :in_log_breach(:repeat_too_soon(review, last_review)) }
  if review.day > declassification.day { return :reviews_done(declassification) }
  :scheduled(Dates { review, declassification })
}
