// Puts outstanding dates that fall on a weekend off to Monday. This comes after everything else has
// been decided, so it can't change what's a breach or which next review is dropped.
import ./days
import ./exemptions { Exemptions }
import ./export { Entry }
import ./rules { Deadline }
import ./schedule { File }

// `exemptions` is the table that the files were assessed by.
pub fn put_off_all(take files: List<File>, exemptions: Exemptions) -> List<File> {
  for edit file in files { put_off_file(edit file, exemptions) }
  files
}

fn put_off_file(edit file: File, exemptions: Exemptions) {
  match edit file.outcome {
    :scheduled(dates) => {
      ceiling = ceiling_of(file.entry, exemptions)
      put_off(edit dates.review, ceiling)
      put_off(edit dates.declassification, ceiling)
    }
    :reviews_done(declassification) =>
      put_off(edit declassification, ceiling_of(file.entry, exemptions))
    :in_breach(_) | :rejected(_) | :released | :in_log_breach(_) => {}
  }
}

// The ceiling is absolute, so a date stays on its weekend if Monday would be past it.
fn put_off(edit deadline: Deadline, ceiling: Int) {
  delay = days.until_weekday(deadline.day)
  if deadline.day <= ceiling - delay { deadline.day += delay }
}

fn ceiling_of(entry: Entry, exemptions: Exemptions) -> Int {
  origin = days.parse(entry.origin) else panic("a bad origin was rejected")
  strictest = exemptions.most_restrictive(entry.codes) else panic("bad codes were rejected")
  origin + strictest.ceiling_days
}
