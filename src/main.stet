// declass EXPORT --exemptions FOLDER --from DATE --to DATE
import cli
import grants
import io
import system
import time
import ./calculator { Calculator, Calculators }
import ./due { Window }
import ./exemptions { Exemptions }
import ./export
import ./report
import ./schedule { File }

// Lists the files in a registry export that are due for review or declassification, and every file
// whose dates break the office's rules.
data Options {
  export: cli.File,      // a CSV file with the columns file, origin and codes
  exemptions: cli.File,  // the folder that holds the exemption table, codes.csv
  from: time.Date,       // the first day of the window, as YYYY-MM-DD
  to: time.Date,         // the last day of the window
}

Options is cli.Cli {
  export as "EXPORT", exemptions as "--exemptions FOLDER", from as "--from DATE", to as "--to DATE"
}

type Failure { message: Text }

fn read_table(folder: grants.Readable) -> (Text, Exemptions) {
  text = folder.read_text("codes.csv")
  known = Exemptions.parse(text)
  (text, known)
}

fn assess_export(path: Path, folder: grants.Readable) -> List<File> {
  entries = export.parse(io.read_text(path)) catch e {
    fail Failure { message: "can't read the export: {e}" }
  }

  (table_text, known) = read_table(folder) catch e {
    fail Failure { message: "can't read the exemption table: {e}" }
  }

  python = Calculator.open(folder) catch e {
    fail Failure { message: "the module can't load the exemption table: {e}" }
  }

  if python.table_text() != table_text {
    fail Failure {
      message: "the exemption table changed while it was being read, so run this again",
    }
  }

  schedule.assess_all(entries, known, python) catch e {
    fail Failure { message: "the module gave no answer for the file on line {e.line}" }
  }
}

// A pipe or a missing folder may have no full path that the limits let us look up.
fn is_stored_in(path: Path, folder: Path) -> Bool {
  io.stat(path)?.kind == :file and io.exists(folder) and io.is_within(path, folder)
}

fn give_up(message: Str) -> u8 { io.report(2, "declass: {system.unquoted_line(message)}") }

fn main() -> u8 {
  // Unless it's answering a bad command line or --help, it exits with 2 or prints the whole report
  // for the chosen window. It then exits with 1 if a file is in breach or rejected, and else
  // with 0.
  claim if cli.report never called and result != 2 {
    last cli.read<Options> returned options
      and last schedule.assess_all returned files
      and io.printed() == report.render(
        Window { first: options.from.day_number(), last: options.to.day_number() },
        files,
      )
      and result
        == if files.any(file => file.outcome is :in_breach(_) | :rejected(_)) { 1 } else { 0 }
  }

  // Once the files are assessed, only lost output makes it exit with 2.
  claim if schedule.assess_all returned _ and io.write_stdout never failed { result != 2 }

  // What's assessed is every row that was parsed, against the table that was parsed.
  claim before schedule.assess_all(entries, known, _) {
    last export.parse returned rows
      and rows == entries
      and last Exemptions.parse returned parsed
      and identical(parsed, known)
  }

  // The ceilings come from the same table as the module's dates.
  claim before schedule.assess_all(_, _, _) {
    Calculators.open.calls.size == 1
      and last Exemptions.parse(text) returned _
      and last Calculators.table_text returned text
  }

  options = cli.read<Options>("declass") catch e { return cli.report(e) }
  if options.from > options.to {
    return cli.report(cli.invalid("declass", "--from is after --to"))
  }

  is_exposed = is_stored_in(options.export.path(), options.exemptions.path()) catch e {
    return give_up("can't tell whether the export is in the exemption folder: {e}")
  }

  if is_exposed {
    return give_up("the export is in the exemption folder, which Python can read")
  }

  // The sandbox is only this narrow while the compiler can trace the folder to its option, which a
  // `where` on Options would prevent. If it asks for `args` in package.stet, don't add that, since
  // Python could then read the export too.
  folder = grants.readable(options.exemptions.path())
  files = assess_export(options.export.path(), folder) catch e { return give_up(e.message) }

  window = Window { first: options.from.day_number(), last: options.to.day_number() }
  io.write_stdout(report.render(window, files)) catch e {
    return give_up("the report is incomplete: {e}")
  }

  if files.all(file => file.outcome is :scheduled(_)) { 0 } else { 1 }
}
