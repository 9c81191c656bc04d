// declass EXPORT --exemptions FOLDER --from DATE --to DATE [--log LOG] [--weekdays]
import cli
import grants
import io
import system
import time
import ./calculator { Calculators }
import ./days
import ./due { Window }
import ./exemptions { Exemptions }
import ./export
import ./log { Unused }
import ./progress
import ./report
import ./schedule { File }
import ./sources { Sources, refuse_if_exposed }
import ./weekdays

// Lists the files in a registry export that are due for review or declassification, and every file
// whose dates break the office's rules. With a log, it leaves out what's done and adds what's
// overdue.
data Options {
  export: cli.File,      // a CSV file with the columns file, origin and codes
  exemptions: cli.File,  // the folder that holds the exemption table, codes.csv
  from: time.Date,       // the first day of the window, as YYYY-MM-DD
  to: time.Date,         // the last day of the window
  log: cli.File?,        // a CSV file with the columns file, date and action
  weekdays: Bool,        // put weekend dates off to Monday, unless that's past the ceiling
}

Options is cli.Cli {
  export as "EXPORT",
  exemptions as "--exemptions FOLDER",
  from as "--from DATE",
  to as "--to DATE",
  log as "--log LOG"
}

// `unused` is none if there's no log.
data Assessment { files: List<File>, unused: List<Unused>? }

// Dates each file, and brings it up to date with the log if there is one.
fn schedule_files(inputs: Sources) -> List<File> {
  // Nothing else changes the files.
  claim if succeeds {
    if inputs.logged is none {
      last schedule.assess_all returned assessed and result == assessed
    } else {
      last progress.update_all returned updated and result == updated
    }
  }

  // Whatever the log says, what can be listed still obeys the office's rules.
  claim if succeeds {
    every file in result { schedule.is_safe_to_list(file, inputs.exemptions) }
  }

  files = schedule.assess_all(inputs.entries, inputs.exemptions, inputs.calculator)
  sifted = inputs.logged else return files

  // A repeat review comes after the latest review, so this is why it isn't before the origin.
  prove every file in files {
    if file.outcome is :scheduled(dates) {
      days.parse(file.entry.origin) is some(origin)
        and origin <= dates.review.day
        and (if sifted.last_review_of(file.entry.id) is some(day) { origin <= day })
    }
  }

  progress.update_all(files, sifted, inputs.calculator)
}

// This takes the inputs so that their memory is freed before the report is laid out.
fn decide_outcomes(take inputs: Sources, puts_off_weekends: Bool) -> Assessment {
  // The files are just as they were scheduled, unless their weekend dates are to be put off.
  claim if succeeds {
    known = (old inputs).exemptions
    last schedule_files returned files
      and result.files
        == (if puts_off_weekends { weekdays.put_off_all(files, known) } else { files })
      and result.unused == (old inputs).logged?.unused
  }

  // Whatever the log and --weekdays do, what can be listed still obeys the office's rules.
  claim if succeeds {
    every file in result.files { schedule.is_safe_to_list(file, (old inputs).exemptions) }
  }

  // Nothing else can go wrong once the module has answered.
  claim if (old inputs).logged is none and schedule.assess_all returned _ { succeeds }
  claim if progress.update_all returned _ { succeeds }

  var files = schedule_files(inputs)
  if puts_off_weekends { files = weekdays.put_off_all(files, inputs.exemptions) }
  Assessment { files, unused: inputs.logged?.unused }
}

fn give_up(message: Str) -> u8 { io.report(2, "declass: {system.unquoted_line(message)}") }

spec fn has_faults(found: Assessment) -> Bool {
  found.files.any(file => file.outcome is :in_breach(_) | :in_log_breach(_) | :rejected(_))
    or (found.unused is some(rows) and rows.size > 0)
}

fn main() -> u8 {
  // Unless it's answering a bad command line or --help, it exits with 2 or prints the whole report
  // for the chosen window. It then exits with 1 if a file is in breach or rejected or a log row
  // isn't used, and else with 0.
  claim if cli.report never called and result != 2 {
    last cli.read<Options> returned options
      and last decide_outcomes returned found
      and io.printed() == report.render(
        Window { first: options.from.day_number(), last: options.to.day_number() },
        found.files,
        found.unused,
      )
      and result == if has_faults(found) { 1 } else { 0 }
  }

  // Once the files are assessed, only lost output makes it exit with 2.
  claim if decide_outcomes returned _ and io.write_stdout never failed { result != 2 }

  // What's assessed is every row that was parsed, against the table that was parsed.
  claim before schedule.assess_all(entries, known, _) {
    last export.parse returned rows
      and rows == entries
      and last Exemptions.parse returned parsed
      and identical(parsed, known)
  }

  // The log is used if one was given. All its rows are sifted against the export, up to --to.
  claim before decide_outcomes(inputs, _) {
    last cli.read<Options> returned options
      and (inputs.logged is none) == (options.log is none)
      and (if inputs.logged is some(logged) {
        last log.sift returned sifted and identical(sifted, logged)
      })
  }

  claim before log.sift(rows, entries, last_day) {
    last log.parse returned logged
      and logged == rows
      and last export.parse returned exported
      and exported == entries
      and last cli.read<Options> returned options
      and last_day == options.to.day_number()
  }

  // That sifted log is applied to the files just as they were assessed.
  claim before progress.update_all(files, logged, _) {
    last schedule.assess_all returned assessed
      and assessed == files
      and last log.sift returned sifted
      and identical(sifted, logged)
  }

  // Dates are put off exactly when --weekdays was given, and by the ceilings that were parsed.
  claim before decide_outcomes(inputs, puts_off_weekends) {
    last cli.read<Options> returned options
      and puts_off_weekends == options.weekdays
      and last Exemptions.parse returned parsed
      and identical(parsed, inputs.exemptions)
  }

  // The ceilings come from the same table as the module's dates.
  claim before schedule.assess_all(_, _, _) {
    Calculators.open.calls.size == 1
      and last Exemptions.parse(text) returned _
      and last Calculators.table_text returned text
  }

  options = cli.read<Options>("declass", reject_repeats: true) catch e { return cli.report(e) }
  if options.from > options.to {
    return cli.report(cli.invalid("declass", "--from is after --to"))
  }

  log_path = options.log?.path()
  {
    refuse_if_exposed("export", options.export.path(), options.exemptions.path())
    if log_path is some(path) { refuse_if_exposed("log", path, options.exemptions.path()) }
  } catch e {
    return give_up(e.message)
  }

  // The sandbox is only this narrow while the compiler can trace the folder to its option, which a
  // `where` on Options would prevent. If it asks for `args` in package.stet, don't add that, since
  // Python could then read the export too.
  folder = grants.readable(options.exemptions.path())
  window = Window { first: options.from.day_number(), last: options.to.day_number() }
  inputs = Sources.read(options.export.path(), log_path, folder, window.last) catch e {
    return give_up(e.message)
  }

  found = decide_outcomes(inputs, options.weekdays) catch e {
    return give_up("the module gave no answer for the file on line {e.line}")
  }

  io.write_stdout(report.render(window, found.files, found.unused)) catch e {
    return give_up("the report is incomplete: {e}")
  }

  if found.unused is some(rows) and not rows.is_empty() { return 1 }
  if found.files.all(file => file.outcome is :scheduled(_) | :reviews_done(_) | :released) {
    0
  } else {
    1
  }
}
