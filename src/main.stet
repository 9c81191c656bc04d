// declass EXPORT --exemptions FOLDER --from DATE --to DATE [--log LOG] [--weekdays]
import cli
import grants
import io
import system
import time
import ./calculator { Calculator, Calculators }
import ./days
import ./due { Window }
import ./exemptions { Exemptions }
import ./export { Entry }
import ./log { Sifted, Unused }
import ./progress
import ./report
import ./schedule { File, Unanswered }
import ./weekdays

// Lists the files in a registry export that are due for review or declassification, and every file
// whose dates break the office's rules. With a log, it leaves out what's done and adds what's
// overdue.
data Options {
  export: cli.File,      // a CSV file with the columns file, origin and codes
  exemptions: cli.File,  // the folder that holds the exemption table, codes.csv
  from: time.Date,       // the first day of the window, as YYYY-MM-DD
  to: time.Date,         // the last day of the window
  log: cli.File?,        // a CSV file with the columns file, date and action
  weekdays: Bool,        // put weekend dates off to Monday, unless that's past the ceiling
}

Options is cli.Cli {
  export as "EXPORT",
  exemptions as "--exemptions FOLDER",
  from as "--from DATE",
  to as "--to DATE",
  log as "--log LOG"
}

type Failure { message: Text }

fn read_table(folder: grants.Readable) -> (Text, Exemptions) {
  text = folder.read_text("codes.csv")
  known = Exemptions.parse(text)
  (text, known)
}

fn read_log(path: Path?, entries: [Entry], last_day: Int) -> Sifted? {
  log.sift(log.parse(io.read_text(try path)), entries, last_day)
}

// `unused` is none if there's no log.
data Assessment { files: List<File>, unused: List<Unused>? }

fn assess_export(
  path: Path,
  log_path: Path?,
  folder: grants.Readable,
  last_day: Int,
  skips_weekends: Bool,
) -> Assessment {
  // Without a log, the files are just as they were assessed. With one, they're brought up to date.
  // Nothing else changes them, unless their weekend dates are to be put off.
  claim if succeeds and log_path is none {
    last schedule.assess_all(_, known, _) returned files
      and result.files == (if skips_weekends { weekdays.put_off_all(files, known) } else { files })
      and result.unused is none
  }

  claim if succeeds and log_path is not none {
    last progress.update_all returned files
      and last schedule.assess_all(_, known, _) returned _
      and result.files == (if skips_weekends { weekdays.put_off_all(files, known) } else { files })
      and last log.sift returned sifted
      and result.unused == sifted.unused
  }

  claim before progress.update_all(files, logged, _) {
    last schedule.assess_all returned assessed
      and assessed == files
      and last log.sift returned sifted
      and identical(sifted, logged)
  }

  // A repeat review is never before the origin either.
  claim if succeeds {
    every file in result.files {
      if file.outcome is :scheduled(dates) {
        days.parse(file.entry.origin) is some(origin) and origin <= dates.review.day
      }
    }
  }

  // Whatever the log and --weekdays do, what can be listed still obeys the office's rules.
  claim if succeeds {
    last Exemptions.parse returned known
      and every file in result.files { schedule.is_safe_to_list(file, known) }
  }

  // Nothing else can go wrong once that's done.
  claim if log_path is none and schedule.assess_all returned _ { succeeds }
  claim if progress.update_all returned _ { succeeds }

  entries = export.parse(io.read_text(path)) catch e {
    fail Failure { message: "can't read the export: {e}" }
  }

  logged = read_log(log_path, entries, last_day) catch e {
    fail Failure { message: "can't read the log: {e}" }
  }

  (table_text, known) = read_table(folder) catch e {
    fail Failure { message: "can't read the exemption table: {e}" }
  }

  python = Calculator.open(folder) catch e {
    fail Failure { message: "the module can't load the exemption table: {e}" }
  }

  if python.table_text() != table_text {
    fail Failure {
      message: "the exemption table changed while it was being read, so run this again",
    }
  }

  var files = schedule.assess_all(entries, known, python) catch e { fail no_answer(e) }
  if logged is some(sifted) {
    prove every file in files {
      if file.outcome is :scheduled(dates) {
        days.parse(file.entry.origin) is some(origin)
          and origin <= dates.review.day
          and (if sifted.history_of(file.entry.id).last_review is some(day) { origin <= day })
      }
    }

    files = progress.update_all(files, sifted, python) catch e { fail no_answer(e) }
  }

  prove every file in files { schedule.is_safe_to_list(file, known) }
  if skips_weekends { files = weekdays.put_off_all(files, known) }
  Assessment { files, unused: logged?.unused }
}

fn no_answer(unanswered: Unanswered) -> Failure {
  Failure { message: "the module gave no answer for the file on line {unanswered.line}" }
}

// A pipe or a missing folder may have no full path that the limits let us look up.
fn is_stored_in(path: Path, folder: Path) -> Bool {
  io.stat(path)?.kind == :file and io.exists(folder) and io.is_within(path, folder)
}

fn refuse_if_exposed(name: Str, path: Path, folder: Path) {
  is_exposed = is_stored_in(path, folder) catch e {
    fail Failure { message: "can't tell whether the {name} is in the exemption folder: {e}" }
  }

  if is_exposed {
    fail Failure { message: "the {name} is in the exemption folder, which Python can read" }
  }
}

fn give_up(message: Str) -> u8 { io.report(2, "declass: {system.unquoted_line(message)}") }

spec fn has_faults(found: Assessment) -> Bool {
  found.files.any(file => file.outcome is :in_breach(_) | :in_log_breach(_) | :rejected(_))
    or (found.unused is some(rows) and rows.size > 0)
}

fn main() -> u8 {
  // Unless it's answering a bad command line or --help, it exits with 2 or prints the whole report
  // for the chosen window. It then exits with 1 if a file is in breach or rejected or a log row
  // isn't used, and else with 0.
  claim if cli.report never called and result != 2 {
    last cli.read<Options> returned options
      and last assess_export returned found
      and io.printed() == report.render(
        Window { first: options.from.day_number(), last: options.to.day_number() },
        found.files,
        found.unused,
      )
      and result == if has_faults(found) { 1 } else { 0 }
  }

  // Once the files are assessed, only lost output makes it exit with 2.
  claim if assess_export returned _ and io.write_stdout never failed { result != 2 }

  // What's assessed is every row that was parsed, against the table that was parsed.
  claim before schedule.assess_all(entries, known, _) {
    last export.parse returned rows
      and rows == entries
      and last Exemptions.parse returned parsed
      and identical(parsed, known)
  }

  // The log is used if one was given. All its rows are sifted against the export, up to --to.
  claim before assess_export(_, log_path, _, _, _) {
    last cli.read<Options> returned options and (log_path is none) == (options.log is none)
  }

  claim before log.sift(rows, entries, last_day) {
    last log.parse returned logged
      and logged == rows
      and last export.parse returned exported
      and exported == entries
      and last cli.read<Options> returned options
      and last_day == options.to.day_number()
  }

  // Dates are put off exactly when --weekdays was given.
  claim before assess_export(_, _, _, _, skips_weekends) {
    last cli.read<Options> returned options and skips_weekends == options.weekdays
  }

  // The ceilings come from the same table as the module's dates.
  claim before schedule.assess_all(_, _, _) {
    Calculators.open.calls.size == 1
      and last Exemptions.parse(text) returned _
      and last Calculators.table_text returned text
  }

  options = cli.read<Options>("declass", reject_repeats: true) catch e { return cli.report(e) }
  if options.from > options.to {
    return cli.report(cli.invalid("declass", "--from is after --to"))
  }

  log_path = options.log?.path()
  {
    refuse_if_exposed("export", options.export.path(), options.exemptions.path())
    if log_path is some(path) { refuse_if_exposed("log", path, options.exemptions.path()) }
  } catch e {
    return give_up(e.message)
  }

  // The sandbox is only this narrow while the compiler can trace the folder to its option, which a
  // `where` on Options would prevent. If it asks for `args` in package.stet, don't add that, since
  // Python could then read the export too.
  folder = grants.readable(options.exemptions.path())
  window = Window { first: options.from.day_number(), last: options.to.day_number() }
  found = assess_export(
    options.export.path(),
    log_path,
    folder,
    window.last,
    options.weekdays,
  ) catch e {
    return give_up(e.message)
  }

  io.write_stdout(report.render(window, found.files, found.unused)) catch e {
    return give_up("the report is incomplete: {e}")
  }

  if found.unused is some(rows) and not rows.is_empty() { return 1 }
  if found.files.all(file => file.outcome is :scheduled(_) | :reviews_done(_) | :released) {
    0
  } else {
    1
  }
}
