// A slow, plain model of the whole command, for model_agreement.tests. It has to share no code with
// the command, or one slip would change both.
import time
import server/scenarios { CommandResult }

// These are rows of testdata/assorted_codes/codes.csv, apart from `unlisted`. The review period of
// `blank` is empty there, and the repeat of `vague` isn't a number.
pub table Code | text: Str | rank: Int | review: Int | declassify: Int | ceiling: Int
    | repeat: Int? {
  low      | "LOW"   | 1 | 10 | 100 | 100 | 7
  high     | "HIGH"  | 3 | 20 | 200 | 300 | 30
  tight    | "TIGHT" | 3 | 20 | 150 | 150 | 30
  long     | "LONG"  | 2 | 30 | 400 | 500 | none
  late     | "LATE"  | 1 | 90 | 80  | 100 | 7
  back     | "BACK"  | 1 | -1 | 50  | 100 | 7
  blank    | "BLANK" | 1 | 0  | 50  | 100 | 7
  once     | "ONCE"  | 1 | 10 | 100 | 100 | none
  stuck    | "STUCK" | 1 | 10 | 100 | 100 | 0
  vague    | "VAGUE" | 1 | 10 | 100 | 100 | none
  unlisted | "NEW"   | 0 | 0  | 0   | 0   | none
}

// Days from 1999-12-01, so that periods cross a new year and a leap day.
pub type Offset = Int where 0 <= it <= 400

// A shared id is only a fault if several rows have it.
pub type Flaw = shared_id | no_id | bad_origin | no_codes

pub data Sample { origin: Offset, first_code: Code, more_codes: [Code?; 2], flaw: Flaw? }

pub fn Sample.id(self, at: Int) -> Text {
  if @flaw == :no_id { "" } else if @flaw == :shared_id { "SHARED" } else { "F{at.zero_pad(4)}" }
}

pub fn Sample.codes(self) -> List<Code> {
  if @flaw == :no_codes { [] } else { [@first_code] + @more_codes.filter_map(code => code) }
}

// A row of the log. Its date is an offset too, and none stands for one that isn't a date.
pub data Logged { id: Text, offset: Int?, action: Text }

// Leaves one space between the words of each line.
pub fn squeeze(text: Str) -> Text {
  text.split('\n').map(line => line.words().list().join(" ")).join("\n")
}

pub fn date_at(offset: Int) -> time.Date {
  time.Date.of(1999, 12, 1)?.plus_days(offset) else panic("it's within a few years")
}

// The first of `codes` whose value is the least.
fn least(codes: [Code], value: fn(Code) -> Int) -> Code {
  codes.first_where(code => codes.all(other => value(code) <= value(other))) else panic("no codes")
}

// Returns why the file at `at` gets no dates, if it doesn't.
fn model_reasons(samples: [Sample], at: Int) -> List<Text> {
  sample = samples[at]
  var reasons = List<Text>()
  if sample.flaw == :no_id { reasons.push("no file id") }
  if sample.flaw == :shared_id and samples.count(other => other.flaw == :shared_id) > 1 {
    reasons.push("the file is in the export more than once")
  }

  if sample.flaw == :bad_origin {
    reasons.push("origin \"1900-02-29\" isn't a date written as YYYY-MM-DD")
  }

  if sample.flaw == :no_codes { reasons.push("no exemption codes") }
  for index, code in sample.codes() {
    if code is :unlisted { reasons.push("unknown code \"NEW\" at position {index + 1}") }
  }

  if reasons.is_empty() and sample.codes().has(:blank) {
    reasons.push("the module failed: ValueError: review_days of code 'BLANK' isn't a whole number")
  }

  reasons
}

fn model_problem(row: Logged, samples: [Sample]) -> Text? {
  if row.id == "" { return "no file id" }
  var named = List<Sample>()
  for at, sample in samples {
    if sample.id(at) == row.id { named.push(sample) }
  }

  if named.is_empty() { return "the file isn't in the export" }
  offset = row.offset else return "date \"2000-02-30\" isn't a date written as YYYY-MM-DD"
  if row.action != "reviewed" and row.action != "released" {
    return "unknown action \"{row.action}\""
  }

  if named is [only] and only.flaw != :bad_origin and offset < only.origin {
    return "date is before the origin, {date_at(only.origin)}"
  }

  none
}

// An event's name, its date and the code that produced it.
type Dated = (Text, time.Date, Text)

type Standing = waiting(List<Dated>) | broken(Text) | rejected(Text)

// Returns what the rows that count make of a file whose own dates are good.
fn model_standing(codes: [Code], review: Dated, lapse: Dated, rows: [Logged]) -> Standing {
  reviews = rows.filter(row => row.action == "reviewed").filter_map(row => row.offset).sorted()
  releases = rows.filter(row => row.action == "released").filter_map(row => row.offset).sorted()
  (_, lapses, lapsing_code) = lapse
  if releases.first() is some(release) {
    if date_at(release) < lapses and reviews.all(day => day > release) {
      fault = "with no review, before declassification on {lapses}"
      return :broken("{lapsing_code} released on {date_at(release)} {fault}")
    }

    return :waiting([])
  }

  latest = reviews.last() else return :waiting([review, lapse])
  if codes.has(:vague) {
    return :rejected(
      "the module failed: ValueError: repeat_days of code 'VAGUE' isn't a whole number"
    )
  }

  repeats = codes.filter_map(code => code.repeat.map(period => (period, code)))
  (period, code) = repeats.sorted_by(repeat => repeat.0).first() else return :waiting([lapse])
  next = date_at(latest + period)
  if period <= 0 {
    return :broken("{code.text} review on {next} isn't after the last review, {date_at(latest)}")
  }

  if next > lapses { :waiting([lapse]) } else { :waiting([("review", next, code.text), lapse]) }
}

// Returns the date that's listed with --weekdays.
fn model_put_off(date: time.Date, ceiling: time.Date) -> time.Date {
  var open_on = date
  while open_on.weekday() > 5 {
    open_on = open_on.plus_days(1) else panic("it's within a few years")
  }

  if open_on > ceiling { date } else { open_on }
}

// Each row comes with the position of the file, or the log's row, that it's about.
fn model_section(title: Str, columns: Str, rows: [(Int, Text)], noun: Str = "file") -> Text {
  count = Set.of(rows.map(row => row.0)).size
  heading = "{title}: {count} {noun}{if count == 1 { "" } else { "s" }}\n"
  if rows.is_empty() {
    heading
  } else {
    "{heading}{columns}\n{rows.map(row => row.1).join("\n")}\n"
  }
}

// Returns the whole result of the command, with one space between a table's cells.
pub fn model_result(
  samples: [Sample],
  logged: List<Logged>?,
  first: Int,
  last: Int,
  puts_off_weekends: Bool,
) -> CommandResult {
  var unused = List<(Int, Text)>(), counted = List<Logged>()
  for at, row in (logged else []) {
    if model_problem(row, samples) is some(problem) {
      unused.push((at, squeeze("{at + 2} {row.id} {problem}")))
    } else if row.offset is some(offset) and offset <= last {
      counted.push(row)
    }
  }

  var overdue = List<(Int, Text)>()
  var listed = List<(Int, Text)>(), broken = List<(Int, Text)>(), rejected = List<(Int, Text)>()
  for at, sample in samples {
    codes = sample.codes()
    file = sample.id(at)
    reasons = model_reasons(samples, at)
    for reason in reasons { rejected.push((at, squeeze("{at + 2} {file} {reason}"))) }
    if not reasons.is_empty() { continue }

    soonest = least(codes, code => code.review)
    longest = least(codes, code => -code.declassify)
    top = least(codes, code => code.ceiling - 1000 * code.rank)
    (origin, ceiling) = (date_at(sample.origin), date_at(sample.origin + top.ceiling))
    review = date_at(sample.origin + soonest.review)
    release = date_at(sample.origin + longest.declassify)

    var faults = List<Text>()
    events: List<Dated> = [
      ("review", review, soonest.text),
      ("declassification", release, longest.text),
    ]
    for (event, date, code) in events {
      if date < origin {
        faults.push("{code} {event} on {date} is before the origin, {origin}")
      }

      if date > ceiling {
        faults.push("{code} {event} on {date} is past the ceiling of {top.text}, {ceiling}")
      }
    }

    if review > release {
      fault = "is after declassification under {longest.text}, {release}"
      faults.push("{soonest.text} review on {review} {fault}")
    }

    for fault in faults { broken.push((at, "{at + 2} {file} {fault}")) }
    if not faults.is_empty() { continue }

    match model_standing(codes, events[0], events[1], counted.filter(row => row.id == file)) {
      :broken(fault) => broken.push((at, "{at + 2} {file} {fault}"))
      :rejected(reason) => rejected.push((at, "{at + 2} {file} {reason}"))
      :waiting(outstanding) => for (event, computed, code) in outstanding {
        date = if puts_off_weekends { model_put_off(computed, ceiling) } else { computed }
        row = (at, "{date} {event} {file} {code}")
        if date < date_at(first) {
          overdue.push(row)
        } else if date <= date_at(last) {
          listed.push(row)
        }
      }
    }
  }

  overdue.sort_by(row => copy row.1.first_bytes(10))
  listed.sort_by(row => copy row.1.first_bytes(10))
  sections: List<Text> = [
    model_section("Overdue before {date_at(first)}", "Date For File Code", overdue),
    model_section("Due from {date_at(first)} to {date_at(last)}", "Date For File Code", listed),
    model_section("Breaking the rules", "Line File Code Problem", broken),
    model_section("Rejected", "Line File Problem", rejected),
    model_section("Log rows not used", "Line File Problem", unused, "row"),
  ]

  CommandResult {
    exit_code: if broken.is_empty() and rejected.is_empty() and unused.is_empty() { 0 } else { 1 },
    stdout: if logged is none { sections[1..4].join("\n") } else { sections.join("\n") },
  }
}
