// Words the report: what's due, which files break the rules, and which were rejected.
import unicode
import ./days
import ./due { Window }
import ./export { Entry }
import ./rules { Breach }
import ./schedule { File, Finding, Rejection }

pub fn render(window: Window, files: [File]) -> Text {
  [due_section(window, files), breach_section(files), rejection_section(files)].join("\n")
}

fn due_section(window: Window, files: [File]) -> Text {
  var rows: List<List<Text>> = [["Date", "For", "File", "Code"]], listed_files = Set<Int>()
  for item in due.within(window, files) {
    rows.push([days.format(item.day), item.event.name, files[item.file].entry.id, item.code])
    listed_files.add(item.file)
  }

  section(
    "Due from {days.format(window.first)} to {days.format(window.last)}",
    listed_files.size,
    rows,
  )
}

fn breach_section(files: [File]) -> Text {
  var rows: List<List<Text>> = [["Line", "File", "Code", "Problem"]], file_count = 0
  for file in files {
    :in_breach(finding) = file.outcome else continue
    file_count += 1
    for breach in finding.breaches {
      (code, problem) = describe_breach(breach, finding)
      rows.push(["{file.entry.line}", file.entry.id, code, problem])
    }
  }

  section("Breaking the rules", file_count, rows)
}

fn rejection_section(files: [File]) -> Text {
  var rows: List<List<Text>> = [["Line", "File", "Problem"]], file_count = 0
  for file in files {
    :rejected(reasons) = file.outcome else continue
    file_count += 1
    for reason in reasons {
      rows.push(["{file.entry.line}", file.entry.id, describe_rejection(reason, file.entry)])
    }
  }

  section("Rejected", file_count, rows)
}

// The table replaces control characters, so text from the export can't forge a line of the report.
fn section(title: Str, file_count: Int, rows: [List<Text>]) -> Text {
  heading = "{title}: {file_count.with_noun("file", "files")}\n"
  if file_count == 0 { heading } else { heading + unicode.format_table(rows, []) }
}

// Returns the code that produced the date at fault, and what's wrong with that date.
fn describe_breach(breach: Breach, finding: Finding) -> (Text, Text) {
  (event, fault) = match breach {
    :before_origin(early) => (early, "before the origin, {days.format(finding.origin)}")
    :past_ceiling(late) =>
      (late, "past the ceiling of {finding.ceiling_code}, {days.format(finding.ceiling)}")
    :review_after_declassification => {
      release = finding.dates.declassification
      (
        rules.Event.review,
        "after declassification under {release.code}, {days.format(release.day)}",
      )
    }
  }

  deadline = finding.dates.of(event)
  (deadline.code, "{event.name} on {days.format(deadline.day)} is {fault}")
}

fn describe_rejection(reason: Rejection, entry: Entry) -> Text {
  match reason {
    :no_id => "no file id"
    :repeated_id => "the file is in the export more than once"
    :bad_origin => "origin \"{entry.origin}\" isn't a date written as YYYY-MM-DD"
    :no_codes => "no exemption codes"
    :unknown_code(code) => "unknown code \"{code.text}\" at position {code.position}"
    :module_failed(message) => "the module failed: {message}"
  }
}
