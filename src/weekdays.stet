// Puts outstanding dates that fall on a weekend off to Monday. This comes after everything else has
// been decided, so it can't change what's a breach or which next review is dropped.
import ./days
import ./exemptions { Exemptions }
import ./rules { Deadline, Event }
import ./schedule { File, has_limits, is_safe_to_list, is_within_ceiling, limits_of }

// Whether each weekend date has gone to its Monday, if the ceiling allows, and no other has moved.
spec fn is_put_off(before: File, after: File, exemptions: Exemptions) -> Bool {
  every event: Event {
    if before.outcome.outstanding(event) is some(was) {
      weekday = days.weekday_of(was.day)
      monday = was.day + 8 - weekday
      moves = weekday > 5 and is_within_ceiling(before.entry, monday, exemptions)
      after.outcome.outstanding(event) is some(now)
        and now.day == if moves { monday } else { was.day }
    }
  }
}

// Whether it's the same file, waiting for the same events under the same codes, and none is earlier
// or more than two days later. A file that isn't waiting for any has to be just as it was.
spec fn is_only_delayed(before: File, after: File) -> Bool {
  if before.outcome is not :scheduled(_) | :reviews_done(_) { return after == before }
  after.entry == before.entry and every event: Event {
    match before.outcome.outstanding(event) {
      none => after.outcome.outstanding(event) is none
      some(was) => after.outcome.outstanding(event) is some(now)
        and now.code == was.code
        and was.day <= now.day <= was.day + 2
    }
  }
}

// Only a file that's waiting for a date needs a ceiling.
spec fn has_needed_ceiling(file: File, exemptions: Exemptions) -> Bool {
  if file.outcome is :scheduled(_) | :reviews_done(_) { has_limits(file.entry, exemptions) }
}

// `exemptions` is the table that the files were assessed by.
pub fn put_off_all(take files: List<File>, exemptions: Exemptions) -> List<File> {
  proved require every file in files { has_needed_ceiling(file, exemptions) }

  claim result.size == (old files).size
  claim every at, file in old files { is_put_off(file, result[at], exemptions) }
  claim every at, file in old files { is_only_delayed(file, result[at]) }

  // No date ends up past its ceiling, and no review after its declassification.
  claim every at, file in old files {
    if is_safe_to_list(file, exemptions) { is_safe_to_list(result[at], exemptions) }
  }

  for edit file in files { put_off_file(edit file, exemptions) }
  files
}

fn put_off_file(edit file: File, exemptions: Exemptions) {
  proved require has_needed_ceiling(file, exemptions)

  claim is_put_off(old file, file, exemptions)
  claim is_only_delayed(old file, file)
  claim if is_safe_to_list(old file, exemptions) { is_safe_to_list(file, exemptions) }

  match edit file.outcome {
    :scheduled(dates) => {
      ceiling = limits_of(file.entry, exemptions).ceiling
      put_off(edit dates.review, ceiling)
      put_off(edit dates.declassification, ceiling)
    }
    :reviews_done(declassification) =>
      put_off(edit declassification, limits_of(file.entry, exemptions).ceiling)
    :in_breach(_) | :rejected(_) | :released | :in_log_breach(_) => {}
  }
}

// The ceiling is absolute, so a date stays on its weekend if Monday would be past it.
fn put_off(edit deadline: Deadline, ceiling: Int) {
  delay = days.until_weekday(deadline.day)
  if deadline.day <= ceiling - delay { deadline.day += delay }
}
