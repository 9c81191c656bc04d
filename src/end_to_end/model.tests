// A slow, plain model of the whole command, for model_agreement.tests. It has to share no code with
// the command, or one slip would change both.
import time
import server/scenarios { CommandResult }

// These are rows of testdata/assorted_codes/codes.csv, apart from `unlisted`. The review period of
// `blank` is empty there, and the repeat of `vague` isn't a number.
pub table Code | text: Str | rank: Int | review: Int | declassify: Int | ceiling: Int
    | repeat: Int? {
  low      | "LOW"   | 1 | 10 | 100 | 100 | 7
  high     | "HIGH"  | 3 | 20 | 200 | 300 | 30
  tight    | "TIGHT" | 3 | 20 | 150 | 150 | 30
  long     | "LONG"  | 2 | 30 | 400 | 500 | none
  late     | "LATE"  | 1 | 90 | 80  | 100 | 7
  back     | "BACK"  | 1 | -1 | 50  | 100 | 7
  blank    | "BLANK" | 1 | 0  | 50  | 100 | 7
  once     | "ONCE"  | 1 | 10 | 100 | 100 | none
  stuck    | "STUCK" | 1 | 10 | 100 | 100 | 0
  vague    | "VAGUE" | 1 | 10 | 100 | 100 | none
  unlisted | "NEW"   | 0 | 0  | 0   | 0   | none
}

// Days from 1999-12-01, so that periods cross a new year and a leap day.
pub type Offset = Int where 0 <= it <= 400

// A shared id is only a fault if several rows have it.
pub type Flaw = shared_id | no_id | bad_origin | no_codes

pub data Sample { origin: Offset, first_code: Code, more_codes: [Code?; 2], flaw: Flaw? }

pub fn Sample.id(self, at: Int) -> Text {
  if @flaw == :no_id { "" } else if @flaw == :shared_id { "SHARED" } else { "F{at.zero_pad(4)}" }
}

pub fn Sample.codes(self) -> List<Code> {
  if @flaw == :no_codes { [] } else { [@first_code] + @more_codes.filter_map(code => code) }
}

// A row of the log. Its date is an offset too, and none stands for one that isn't a date.
pub data Logged { id: Text, offset: Int?, action: Text }

// Leaves one space between the words of each line.
pub fn squeeze(text: Str) -> Text {
  text.split('\n').map(line => line.words().list().join(" ")).join("\n")
}

pub fn date_at(offset: Int) -> time.Date {
  time.Date.of(1999, 12, 1)?.plus_days(offset) else panic("it's within a few years")
}

// The first of `codes` whose value is the least.
fn least(codes: [Code], value: fn(Code) -> Int) -> Code {
  codes.first_where(code => codes.all(other => value(code) <= value(other))) else panic("no codes")
}

// Returns why the file at `at` gets no dates, if it doesn't.
fn model_reasons(samples: [Sample], at: Int) -> List<Text> {
  sample = samples[at]
  var reasons = List<Text>()
  if sample.flaw == :no_id { reasons.push("no file id") }
  if sample.flaw == :shared_id and samples.count(other => other.flaw == :shared_id) > 1 {
    reasons.push("the file is in the export more than once")
  }

  if sample.flaw == :bad_origin {
    reasons.push("origin \"1900-02-29\" isn't a date written as YYYY-MM-DD")
  }

  if sample.flaw == :no_codes { reasons.push("no exemption codes") }
  for index, code in sample.codes() {
    if code is :unlisted { reasons.push("unknown code \"NEW\" at position {index + 1}") }
  }

  if reasons.is_empty() and sample.codes().has(:blank) {
    reasons.push("the module failed: ValueError: review_days of code 'BLANK' isn't a whole number")
  }

  reasons
}

fn model_problem(row: Logged, samples: [Sample]) -> Text? {
  if row.id == "" { return "no file id" }
  var named = List<Sample>()
  for at, sample in samples {
    if sample.id(at) == row.id { named.push(sample) }
  }

  if named.is_empty() { return "the file isn't in the export" }
  offset = row.offset else return "date \"2000-02-30\" isn't a date written as YYYY-MM-DD"
  if row.action != "reviewed" and row.action != "released" {
    return "unknown action \"{row.action}\""
  }

  if named is [only] and only.flaw != :bad_origin and offset < only.origin {
    return "date is before the origin, {date_at(only.origin)}"
  }

  none
}

// A row of one of the report's lists, with the position of the file or the log's row that it's
// about.
data Listed { at: Int, text: Text }

// Returns the log's rows that count, and the report's rows for those that aren't used.
fn model_sift(rows: [Logged], samples: [Sample], last: Int) -> (List<Logged>, List<Listed>) {
  var counted = List<Logged>(), unused = List<Listed>()
  for at, row in rows {
    if model_problem(row, samples) is some(problem) {
      unused.push(problem_row(at, row.id, problem))
    } else if row.offset is some(offset) and offset <= last {
      counted.push(row)
    }
  }

  (counted, unused)
}

data Dated { event: Text, date: time.Date, code: Text }
data FileDates { origin: time.Date, review: Dated, lapse: Dated, ceiling: Dated }

fn model_dates(sample: Sample) -> FileDates {
  codes = sample.codes()
  soonest = least(codes, code => code.review)
  longest = least(codes, code => -code.declassify)
  top = least(codes, code => code.ceiling - 1000 * code.rank)
  FileDates {
    origin: date_at(sample.origin),
    review: dated("review", sample.origin + soonest.review, soonest),
    lapse: dated("declassification", sample.origin + longest.declassify, longest),
    ceiling: dated("ceiling", sample.origin + top.ceiling, top),
  }
}

fn dated(event: Str, offset: Int, code: Code) -> Dated {
  Dated { event, date: date_at(offset), code: code.text }
}

// Returns each rule that the dates break, after the code at fault.
fn model_breaches(dates: FileDates) -> List<Text> {
  FileDates { origin, review, lapse, ceiling } = dates
  var faults = List<Text>()
  for own in [review, lapse] {
    subject = "{own.code} {own.event} on {own.date}"
    if own.date < origin { faults.push("{subject} is before the origin, {origin}") }
    if own.date > ceiling.date {
      faults.push("{subject} is past the ceiling of {ceiling.code}, {ceiling.date}")
    }
  }

  if review.date > lapse.date {
    fault = "is after declassification under {lapse.code}, {lapse.date}"
    faults.push("{review.code} review on {review.date} {fault}")
  }

  faults
}

type Standing = waiting(List<Dated>) | broken(List<Text>) | rejected(List<Text>)

// Returns what the rows that count make of a file whose own dates are good.
fn model_after_log(codes: [Code], review: Dated, lapse: Dated, rows: [Logged]) -> Standing {
  reviews = rows.filter(row => row.action == "reviewed").filter_map(row => row.offset).sorted()
  releases = rows.filter(row => row.action == "released").filter_map(row => row.offset).sorted()
  if releases.first() is some(release) {
    if date_at(release) < lapse.date and reviews.all(day => day > release) {
      fault = "with no review, before declassification on {lapse.date}"
      return :broken(["{lapse.code} released on {date_at(release)} {fault}"])
    }

    return :waiting([])
  }

  latest = reviews.last() else return :waiting([review, lapse])
  if codes.has(:vague) {
    return :rejected([
      "the module failed: ValueError: repeat_days of code 'VAGUE' isn't a whole number",
    ])
  }

  repeats = codes.filter_map(code => code.repeat.map(period => (period, code)))
  (period, code) = repeats.sorted_by(repeat => repeat.0).first() else return :waiting([lapse])
  next = dated("review", latest + period, code)
  if period <= 0 {
    fault = "isn't after the last review, {date_at(latest)}"
    return :broken(["{next.code} review on {next.date} {fault}"])
  }

  if next.date > lapse.date { :waiting([lapse]) } else { :waiting([next, lapse]) }
}

// Returns what becomes of the file at `at`, before any date is put off.
fn model_standing(samples: [Sample], at: Int, counted: [Logged]) -> Standing {
  reasons = model_reasons(samples, at)
  if not reasons.is_empty() { return :rejected(reasons) }

  sample = samples[at]
  dates = model_dates(sample)
  faults = model_breaches(dates)
  if not faults.is_empty() { return :broken(faults) }

  id = sample.id(at)
  model_after_log(sample.codes(), dates.review, dates.lapse, counted.filter(row => row.id == id))
}

// Returns the date that's listed with --weekdays.
fn model_put_off(date: time.Date, ceiling: time.Date) -> time.Date {
  var open_on = date
  while open_on.weekday() > 5 {
    open_on = open_on.plus_days(1) else panic("it's within a few years")
  }

  if open_on > ceiling { date } else { open_on }
}

fn problem_row(at: Int, id: Str, problem: Str) -> Listed {
  Listed { at, text: squeeze("{at + 2} {id} {problem}") }
}

// The report's rows. `outstanding` has every date that a file is waiting for, in the window or not.
data Lists {
  outstanding: List<(time.Date, Listed)> = [],
  broken: List<Listed> = [],
  rejected: List<Listed> = [],
  unused: List<Listed>,
}

fn Lists.add_file(edit self, at: Int, sample: Sample, standing: Standing, puts_off_weekends: Bool) {
  id = sample.id(at)
  match standing {
    :broken(faults) => for fault in faults { @broken.push(problem_row(at, id, fault)) }
    :rejected(reasons) => for reason in reasons { @rejected.push(problem_row(at, id, reason)) }
    :waiting(awaited) => for own in awaited {
      ceiling = model_dates(sample).ceiling.date
      date = if puts_off_weekends { model_put_off(own.date, ceiling) } else { own.date }
      @outstanding.push((date, Listed { at, text: "{date} {own.event} {id} {own.code}" }))
    }
  }
}

fn Lists.by_date(self, is_wanted: fn(time.Date) -> Bool) -> List<Listed> {
  @outstanding
    .filter(((date, _)) => is_wanted(date))
    .sorted_by(((date, _)) => date)
    .map(((_, row)) => row)
}

fn model_section(title: Str, columns: Str, rows: [Listed], noun: Str = "file") -> Text {
  count = Set.of(rows.map(row => row.at)).size
  heading = "{title}: {count} {noun}{if count == 1 { "" } else { "s" }}\n"
  if rows.is_empty() {
    heading
  } else {
    "{heading}{columns}\n{rows.map(row => row.text).join("\n")}\n"
  }
}

fn model_report(lists: Lists, from: time.Date, to: time.Date, has_log: Bool) -> Text {
  overdue = lists.by_date(date => date < from)
  due = lists.by_date(date => from <= date and date <= to)
  sections: List<Text> = [
    model_section("Overdue before {from}", "Date For File Code", overdue),
    model_section("Due from {from} to {to}", "Date For File Code", due),
    model_section("Breaking the rules", "Line File Code Problem", lists.broken),
    model_section("Rejected", "Line File Problem", lists.rejected),
    model_section("Log rows not used", "Line File Problem", lists.unused, "row"),
  ]

  if has_log { sections.join("\n") } else { sections[1..4].join("\n") }
}

// Returns the whole result of the command, with one space between a table's cells.
pub fn model_result(
  samples: [Sample],
  logged: List<Logged>?,
  first: Int,
  last: Int,
  puts_off_weekends: Bool,
) -> CommandResult {
  (counted, unused) = model_sift(logged else [], samples, last)
  var lists = Lists { unused }
  for at, sample in samples {
    lists.add_file(at, sample, model_standing(samples, at, counted), puts_off_weekends)
  }

  is_clean = lists.broken.is_empty() and lists.rejected.is_empty() and lists.unused.is_empty()
  CommandResult {
    exit_code: if is_clean { 0 } else { 1 },
    stdout: model_report(lists, date_at(first), date_at(last), logged is not none),
  }
}
