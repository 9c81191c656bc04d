// Brings each scheduled file up to date with the reviews and releases in the log.
import ./calculator { Calculator }
import ./days { Day }
import ./export { Entry }
import ./log { History, Sifted }
import ./rules { Dates, Deadline }
import ./schedule { File, Outcome, Unanswered }

pub fn update_all(take files: List<File>, logged: Sifted, calculator: Calculator) -> List<File> {
  for edit file in files {
    :scheduled(dates) = file.outcome else continue
    file.outcome = update(file.entry, dates, logged.history_of(file.entry.id), calculator)
  }

  files
}

fn update(entry: Entry, dates: Dates, history: History, calculator: Calculator) -> Outcome {
  if history.release is some(release) {
    return after_release(release, history.first_review, dates.declassification)
  }

  last_review = history.last_review else return :scheduled(dates)
  match calculator.next_review(last_review, entry.codes) {
    :ok(next) => after_review(last_review, next, dates.declassification)
    :failed(error) => :rejected([:module_failed(error.message)])
    :timed_out | :canceled | :malformed => fail Unanswered { line: entry.line }
  }
}

fn after_release(release: Day, first_review: Day?, declassification: Deadline) -> Outcome {
  was_reviewed = first_review is some(review) and review <= release
  if was_reviewed or release >= declassification.day { return :released }
  :in_log_breach(:unreviewed_release(release, declassification))
}

fn after_review(last_review: Day, next: Deadline?, declassification: Deadline) -> Outcome {
  review = next else return :reviews_done(declassification)
  if review.day <= last_review { return :in_log_breach(:repeat_too_soon(review, last_review)) }
  if review.day > declassification.day { return :reviews_done(declassification) }
  :scheduled(Dates { review, declassification })
}
