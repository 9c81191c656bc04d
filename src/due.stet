// Picks out what's due in a window of days.
import ./rules { Event }
import ./schedule { File }

// Both ends are included.
pub data Window { first: Int, last: Int }

// All the days before this window.
pub fn Window.earlier(self) -> Window { Window { first: Int.min_value(), last: @first - 1 } }

// `file` is a position in the list of files.
pub data Due { file: Size, event: Event, day: Int, code: Text }

// The export's order, with a file's review before its declassification.
spec fn place(due: Due) -> Int {
  2 * due.file + if due.event is :review { 0 } else { 1 }
}

// Returns the outstanding reviews and declassifications in the window, by day. Those on the same
// day keep the order of the export.
pub fn within(window: Window, files: [File]) -> List<Due> {
  // Every outstanding date in the window is listed.
  claim every at, file in files {
    every event: Event {
      if file.outcome.outstanding(event) is some(deadline)
          and window.first <= deadline.day <= window.last {
        result.has(Due { file: at, event, day: deadline.day, code: deadline.code })
      }
    }
  }

  // Nothing else is, so a file that breaks a rule, or was rejected or released, is never due.
  claim every due in result {
    window.first <= due.day <= window.last
      and due.file < files.size
      and files[due.file].outcome is :scheduled(_) | :reviews_done(_)
      and files[due.file].outcome.outstanding(due.event) is some(deadline)
      and deadline.day == due.day
      and deadline.code == due.code
  }

  // No file is listed twice for the same event.
  claim every later in 0..result.size {
    every earlier in 0..later {
      result[earlier].file != result[later].file or result[earlier].event != result[later].event
    }
  }

  // The list is by day, and then in the export's order.
  claim every at in 1..result.size {
    (previous, next) = (result[at - 1], result[at])
    previous.day < next.day or (previous.day == next.day and place(previous) < place(next))
  }

  var listed = List<Due>()
  for at, file in files {
    invariant every later in 0..listed.size {
      every earlier in 0..later { place(listed[earlier]) < place(listed[later]) }
    }

    for event in Event.all {
      deadline = file.outcome.outstanding(event) else continue
      if window.first <= deadline.day <= window.last {
        listed.push(Due { file: at, event, day: deadline.day, code: deadline.code })
      }
    }
  }

  listed.sort_by(due => due.day)
  listed
}

// No date up to the window's end drops out of sight. Each is overdue or due, and never both.
pub proof fn is_overdue_or_due(window: Window, files: [File], at: Size, event: Event) {
  require at < files.size, window.first > Int.min_value()

  claim if files[at].outcome.outstanding(event) is some(deadline) and deadline.day <= window.last {
    due = Due { file: at, event, day: deadline.day, code: deadline.code }
    within(window.earlier(), files).has(due) == (deadline.day < window.first)
      and within(window, files).has(due) == (deadline.day >= window.first)
  }
}

// Two windows that follow one another list between them just what one long window would, and have
// no event in common.
pub proof fn windows_join_up(first: Window, second: Window, files: [File], due: Due) {
  require first.first <= first.last, second.first == first.last + 1, second.first <= second.last

  claim within(Window { first: first.first, last: second.last }, files).has(due)
    == (within(first, files).has(due) or within(second, files).has(due))

  claim if within(first, files).has(due) {
    every other in within(second, files) { other.file != due.file or other.event != due.event }
  }
}
