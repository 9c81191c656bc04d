// The office's rules for a file's two dates.
import ./days { Day }

pub type Event = review | declassification

// A day that the Python module computed, which may be any number, and the code that produced it.
pub data Deadline { day: Int, code: Text }
pub data Dates { review: Deadline, declassification: Deadline }

pub fn Dates.of(self, event: Event) -> read Deadline {
  match event {
    :review => @review
    :declassification => @declassification
  }
}

pub type Breach = before_origin(Event) | past_ceiling(Event) | review_after_declassification

// A rule that a file with good dates breaks once the log is taken into account.
pub type LogBreach =
  | unreviewed_release(release: Day, declassification: Deadline)
  | repeat_too_soon(review: Deadline, last_review: Day)

// Returns every rule that the dates break. A date may fall on the origin or on the ceiling.
pub fn breaches(dates: Dates, origin: Int, ceiling: Int) -> List<Breach> {
  claim result.is_empty() == (origin <= dates.review.day <= dates.declassification.day <= ceiling)
  claim every event: Event {
    result.has(:before_origin(event)) == (dates.of(event).day < origin)
  }

  claim every event: Event {
    result.has(:past_ceiling(event)) == (dates.of(event).day > ceiling)
  }

  claim result.has(:review_after_declassification)
    == (dates.review.day > dates.declassification.day)

  claim every breach: Breach { result.count_of(breach) <= 1 }

  var found = List<Breach>()
  for event in Event.all {
    day = dates.of(event).day
    if day < origin { found.push(:before_origin(event)) }
    if day > ceiling { found.push(:past_ceiling(event)) }
  }

  if dates.review.day > dates.declassification.day { found.push(:review_after_declassification) }
  found
}
