// Words the report: what's due, which files break the rules, and which were rejected. With a log,
// it also has what's overdue, and the log's rows that weren't used.
import unicode
import ./days
import ./due { Window }
import ./export { Entry }
import ./log { Unused }
import ./rules { Breach, Event, LogBreach }
import ./schedule { File, Finding, Outcome, Rejection }
import ./spelling { spell_out }

// One of the report's lists. A file may have several rows, but is counted once.
data Section { count: Int = 0, noun: Text = "file", rows: List<List<Text>> = [] }

// `unused` is none if there's no log.
pub fn render(window: Window, files: [File], unused: List<Unused>?) -> Text {
  (from, to) = (days.format(window.first), days.format(window.last))
  due_columns: List<Text> = ["Date", "For", "File", "Code"]
  problem_columns: List<Text> = ["Line", "File", "Problem"]
  var lists: List<Text> = [
    lay_out("Due from {from} to {to}", due_columns, due_section(window, files)),
    lay_out("Breaking the rules", ["Line", "File", "Code", "Problem"], breach_section(files)),
    lay_out("Rejected", problem_columns, rejection_section(files)),
  ]

  if unused is some(rows) {
    overdue = due_section(window.earlier(), files)
    lists.insert(0, lay_out("Overdue before {from}", due_columns, overdue))
    lists.push(lay_out("Log rows not used", problem_columns, unused_section(rows)))
  }

  lists.join("\n")
}

// Cells are spelled out, so text from an input can't pass for other text or forge a line.
fn lay_out(title: Str, take columns: List<Text>, take section: Section) -> Text {
  heading = "{title}: {section.count.with_noun(section.noun, "{section.noun}s")}\n"
  if section.rows.is_empty() { return heading }
  for edit row in section.rows {
    for edit cell in row { cell = spell_out(cell) }
  }

  section.rows.insert(0, columns)
  heading + unicode.format_table(section.rows, [])
}

spec fn is_due(file: File, window: Window) -> Bool {
  any event: Event {
    file.outcome.outstanding(event) is some(deadline)
      and window.first <= deadline.day <= window.last
  }
}

fn due_section(window: Window, files: [File]) -> Section {
  claim result.count == files.count(file => is_due(file, window))

  // Each item on the due list has a row, with its own file's id.
  claim result.rows == due.within(window, files).map(item => {
    [days.format(item.day), item.event.name, files[item.file].entry.id, item.code]
  })

  var rows = List<List<Text>>(), listed_files = Set<Int>()
  spec positions = range_list(0, files.size)
  for item in due.within(window, files) {
    invariant listed_files.size == positions.count(at => listed_files.has(at))

    rows.push([days.format(item.day), item.event.name, files[item.file].entry.id, item.code])
    spec before = listed_files
    listed_files.add(item.file)
    proof count_differs_at(positions, item.file, at => before.has(at), at => listed_files.has(at))
  }

  prove every at, file in files { listed_files.has(at) == is_due(file, window) }

  Section { count: listed_files.size, rows }
}

spec fn breach_rows(file: File) -> [List<Text>] {
  if file.outcome is :in_log_breach(breach) {
    code = match breach {
      :unreviewed_release(_, declassification) => declassification.code
      :repeat_too_soon(review, _) => review.code
    }

    return [["{file.entry.line}", file.entry.id, code, describe_log_breach(breach).problem]]
  }

  :in_breach(finding) = file.outcome else return []
  finding.breaches.map(breach => {
    code = match breach {
      :before_origin(:declassification) | :past_ceiling(:declassification) =>
        finding.dates.declassification.code
      else => finding.dates.review.code
    }

    ["{file.entry.line}", file.entry.id, code, describe_breach(breach, finding).problem]
  })
}

fn breach_section(files: [File]) -> Section {
  claim result.count == files.count(file => file.outcome is :in_breach(_) | :in_log_breach(_))

  // Each breach has one row, which names the code that produced the date at fault.
  claim result.rows == files.flat_map(file => breach_rows(file))

  var section = Section {}
  for file in files {
    faults = faults_of(file.outcome) else continue
    section.count += 1
    section.rows.append(faults.map(fault => fault.row(file.entry)))
  }

  section
}

spec fn rejection_rows(file: File) -> [List<Text>] {
  :rejected(reasons) = file.outcome else return []
  reasons.map(reason => [
    "{file.entry.line}",
    file.entry.id,
    describe_rejection(reason, file.entry),
  ])
}

fn rejection_section(files: [File]) -> Section {
  claim result.count == files.count(file => file.outcome is :rejected(_))

  // Each reason for a rejection has one row.
  claim result.rows == files.flat_map(file => rejection_rows(file))

  var section = Section {}
  for file in files {
    :rejected(reasons) = file.outcome else continue
    section.count += 1
    for reason in reasons {
      section.rows.push([
        "{file.entry.line}",
        file.entry.id,
        describe_rejection(reason, file.entry),
      ])
    }
  }

  section
}

fn unused_section(unused: [Unused]) -> Section {
  // Each row that isn't used is listed once, in order, with its line and id.
  claim result.count == unused.size and result.rows.size == unused.size
  claim every at, item in unused {
    result.rows[at] == ["{item.row.line}", item.row.id, describe_unused(item)]
  }

  rows: List<List<Text>> =
    unused.map(item => ["{item.row.line}", item.row.id, describe_unused(item)])
  Section { count: unused.size, noun: "row", rows }
}

// A breach of either kind, as the report gives it: the code that produced the date at fault, and
// what's wrong with that date.
data Fault { code: Text, problem: Text }

fn Fault.row(self, entry: Entry) -> List<Text> { ["{entry.line}", entry.id, @code, @problem] }

// Returns none if the file isn't in breach.
fn faults_of(outcome: Outcome) -> List<Fault>? {
  match outcome {
    :in_breach(finding) => finding.breaches.map(breach => describe_breach(breach, finding))
    :in_log_breach(breach) => [describe_log_breach(breach)]
    :scheduled(_) | :rejected(_) | :reviews_done(_) | :released => none
  }
}

fn describe_breach(breach: Breach, finding: Finding) -> Fault {
  limits = finding.limits
  (event, wrong) = match breach {
    :before_origin(early) => (early, "before the origin, {days.format(limits.origin)}")
    :past_ceiling(late) =>
      (late, "past the ceiling of {limits.ceiling_code}, {days.format(limits.ceiling)}")
    :review_after_declassification => {
      release = finding.dates.declassification
      (Event.review, "after declassification under {release.code}, {days.format(release.day)}")
    }
  }

  deadline = finding.dates.of(event)
  Fault { code: deadline.code, problem: "{event.name} on {days.format(deadline.day)} is {wrong}" }
}

fn describe_log_breach(breach: LogBreach) -> Fault {
  match breach {
    :unreviewed_release(release, declassification) => {
      (released, lapses) = (days.format(release), days.format(declassification.day))
      Fault {
        code: declassification.code,
        problem: "released on {released} with no review, before declassification on {lapses}",
      }
    }
    :repeat_too_soon(review, last_review) => {
      (next, last) = (days.format(review.day), days.format(last_review))
      Fault { code: review.code, problem: "review on {next} isn't after the last review, {last}" }
    }
  }
}

fn describe_rejection(reason: Rejection, entry: Entry) -> Text {
  match reason {
    :no_id => "no file id"
    :repeated_id => "the file is in the export more than once"
    :bad_origin => "origin \"{entry.origin}\" isn't a date written as YYYY-MM-DD"
    :no_codes => "no exemption codes"
    :unknown_code(code) => "unknown code \"{code.text}\" at position {code.position}"
    :module_failed(message) => "the module failed: {message}"
  }
}

fn describe_unused(unused: Unused) -> Text {
  match unused.problem {
    :no_id => "no file id"
    :not_in_export => "the file isn't in the export"
    :bad_date => "date \"{unused.row.date}\" isn't a date written as YYYY-MM-DD"
    :unknown_action => "unknown action \"{unused.row.action}\""
    :before_origin(origin) => "date is before the origin, {days.format(origin)}"
  }
}
