// Runs the command on generated exports and logs, and compares all that it prints with the model.
import server/scenarios { CommandResult }
import ./model { Code, Logged, Offset, Sample, date_at, model_result, squeeze }
import ./runs { Inputs }

fn export_text(samples: [Sample]) -> Text {
  var text = "file,origin,codes\n"
  for at, sample in samples {
    origin = if sample.flaw == :bad_origin { "1900-02-29" } else { date_at(sample.origin).text() }
    text.add("{sample.id(at)},{origin},{sample.codes().map(code => code.text).join(";")}\n")
  }

  text
}

fn log_text(rows: [Logged]) -> Text {
  var text = "file,date,action\n"
  for row in rows {
    date = if row.offset is some(offset) { date_at(offset).text() } else { "2000-02-30" }
    text.add("{row.id},{date},{row.action}\n")
  }

  text
}

// Runs the command with --weekdays and without.
fn expect_model_result(samples: [Sample], logged: List<Logged>?, first: Int, last: Int) {
  inputs = Inputs { export: export_text(samples), log: logged.map(rows => log_text(rows)) }
  window = "--from {date_at(first)} --to {date_at(last)}"
  for puts_off_weekends in [false, true] {
    outcome = inputs.run(if puts_off_weekends { "{window} --weekdays" } else { window })
    expect CommandResult { ..outcome, stdout: squeeze(outcome.stdout) }
      == model_result(samples, logged, first, last, puts_off_weekends)
  }
}

test "the report and the exit code match a simple model" (
  samples: List<Sample>,
  first: Offset,
  length: Offset,
) with scenarios {
  expect_model_result(samples, none, first, first + length)

  // Flaws would otherwise leave few files to be dated, and few runs that exit with 0.
  flawless = samples.map(sample => Sample { ..sample, flaw: none })
  expect_model_result(flawless, none, first, first + length)
}

fn due_rows(inputs: Inputs, first: Int, last: Int) -> List<Text> {
  outcome = inputs.run("--from {date_at(first)} --to {date_at(last)} --weekdays")
  squeeze(outcome.stdout).lines().filter(line => line.starts_with("2000-")).map(line => "{line}")
}

test "windows that meet on any day of the week list each date once between them" with scenarios {
  // A week of files of each kind. LOW's declassifications are on their ceilings and LONG's reviews
  // aren't, and both fall on days 110 to 116.
  var samples = List<Sample>()
  for day in 0..7 {
    samples.push(Sample {
      origin: 10 + day,
      first_code: :low,
      more_codes: [none, none],
      flaw: none,
    })

    samples.push(Sample {
      origin: 80 + day,
      first_code: :long,
      more_codes: [none, none],
      flaw: none,
    })
  }

  inputs = Inputs { export: export_text(samples) }
  whole = due_rows(inputs, 100, 130)
  expect whole.size == samples.size
  for end in 109..=118 {
    expect due_rows(inputs, 100, end) + due_rows(inputs, end + 1, 130) == whole
  }
}

// Days from a file's origin to a row's date. They're few so that rows often tie, and they include
// the last days that allow a repeat or need a review, and the days after those.
const lags = [-1, 0, 5, 93, 94, 99, 100, 120, 121, 149, 150, 170, 171, 199, 200, 201]

type Lag = Int where 0 <= it < 16
type Slip = no_id | other_id | bad_date | bad_action
data Deed { lag: Lag, is_release: Bool, slips: [Slip?; 2] }

fn log_of(files: [(Sample, [Deed?; 3])], has_slips: Bool) -> List<Logged> {
  var rows = List<Logged>()
  for at, (sample, deeds) in files {
    for deed in deeds.filter_map(deed => deed) {
      var row = Logged {
        id: sample.id(at),
        offset: sample.origin + lags[deed.lag],
        action: if deed.is_release { "released" } else { "reviewed" },
      }

      if has_slips and deed.slips.has(:no_id) { row.id = "" }
      if has_slips and deed.slips.has(:other_id) { row.id = row.id.lower_ascii() }
      if has_slips and deed.slips.has(:bad_date) { row.offset = none }
      if has_slips and deed.slips.has(:bad_action) { row.action = row.action.upper_ascii() }
      rows.push(row)
    }
  }

  rows
}

test "with a log, the report and the exit code match the model" (
  files: List<(Sample, [Deed?; 3])>,
  first: Offset,
  length: Offset,
) with scenarios {
  expect_model_result(files.map(file => file.0), log_of(files, true), first, first + length)

  // Mistakes would otherwise leave few rows that count. These come in the other order.
  flawless = files.map(file => (Sample { ..file.0, flaw: none }, file.1))
  logged = log_of(flawless, false).reversed()
  expect_model_result(flawless.map(file => file.0), logged, first, first + length)
}

test "every two rows about a file give the model's report" with scenarios {
  set_time_limit(120s)
  sample = Sample {
    origin: 10,
    first_code: each(Code.low, :once, :stuck, :vague),
    more_codes: [none, each(none, Code.high)],
    flaw: none,
  }

  var deeds = List<Deed>(), files = List<(Sample, [Deed?; 3])>()
  for lag in 0..lags.size {
    for is_release in [false, true] { deeds.push(Deed { lag, is_release, slips: [none, none] }) }
  }

  for deed in deeds {
    for other in deeds { files.push((sample, [deed, other, none])) }
  }

  expect_model_result(files.map(file => file.0), log_of(files, false), 110, 210)
}
