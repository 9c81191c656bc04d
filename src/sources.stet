// Reads all that a report is made from: the export, the log and the exemption table.
import grants
import io
import ./calculator { Calculator }
import ./exemptions { Exemptions }
import ./export { Entry }
import ./log { Sifted }

// `logged` is none if there's no log. The calculator has loaded the same table as `exemptions`.
pub type Sources {
  pub readonly entries: List<Entry>,
  pub readonly logged: Sifted?,
  pub readonly exemptions: Exemptions,
  pub readonly calculator: Calculator,
}
  claim if @logged is some(sifted) { log.respects_origins(sifted, @entries) }

// Why an input can't be used.
pub data Refusal { message: Text }

// The log's rows count up to `last_day`.
pub fn Sources.read(
  export_path: Path,
  log_path: Path?,
  folder: grants.Readable,
  last_day: Int,
) -> Sources {
  claim if succeeds { (result.logged is none) == (log_path is none) }

  entries = export.parse(io.read_text(export_path)) catch e {
    fail Refusal { message: "can't read the export: {e}" }
  }

  logged = read_log(log_path, entries, last_day) catch e {
    fail Refusal { message: "can't read the log: {e}" }
  }

  (table_text, known) = read_table(folder) catch e {
    fail Refusal { message: "can't read the exemption table: {e}" }
  }

  Sources { entries, logged, exemptions: known, calculator: start_python(folder, table_text) }
}

fn read_log(path: Path?, entries: [Entry], last_day: Int) -> Sifted? {
  log.sift(log.parse(io.read_text(try path)), entries, last_day)
}

fn read_table(folder: grants.Readable) -> (Text, Exemptions) {
  text = folder.read_text("codes.csv")
  known = Exemptions.parse(text)
  (text, known)
}

// Python reads the table for itself, and has to find the same text there.
fn start_python(folder: grants.Readable, table_text: Str) -> Calculator {
  python = Calculator.open(folder) catch e {
    fail Refusal { message: "the module can't load the exemption table: {e}" }
  }

  if python.table_text() != table_text {
    fail Refusal {
      message: "the exemption table changed while it was being read, so run this again",
    }
  }

  python
}

pub fn refuse_if_exposed(name: Str, path: Path, folder: Path) {
  is_exposed = is_stored_in(path, folder) catch e {
    fail Refusal { message: "can't tell whether the {name} is in the exemption folder: {e}" }
  }

  if is_exposed {
    fail Refusal { message: "the {name} is in the exemption folder, which Python can read" }
  }
}

// A pipe or a missing folder may have no full path that the limits let us look up.
fn is_stored_in(path: Path, folder: Path) -> Bool {
  io.stat(path)?.kind == :file and io.exists(folder) and io.is_within(path, folder)
}
