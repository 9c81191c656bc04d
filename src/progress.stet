// Brings each scheduled file up to date with the reviews and releases in the log.
import ./days { Day }
import ./log { Sifted }
import ./rules { Deadline }
import ./schedule { File, Outcome }

pub fn update_all(take files: List<File>, logged: Sifted) -> List<File> {
  for edit file in files {
    :scheduled(dates) = file.outcome else continue
    history = logged.history_of(file.entry.id)
    if history.release is some(release) {
      file.outcome = after_release(release, history.first_review, dates.declassification)
    }
  }

  files
}

fn after_release(release: Day, first_review: Day?, declassification: Deadline) -> Outcome {
  was_reviewed = first_review is some(review) and review <= release
  if was_reviewed or release >= declassification.day { return :released }
  :in_log_breach(:unreviewed_release(release, declassification))
}
