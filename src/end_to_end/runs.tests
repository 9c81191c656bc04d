// How the tests in this folder run the command. It's the real main on a simulated machine, with the
// real Python module.
import server/scenarios { CommandResult, run_command, write_file }
import ../main
import ../tables { Table, assorted_codes }

pub data Inputs {
  table: Table = assorted_codes,
  export: Text = "file,origin,codes\n",
  log: Text? = none,
  other_files: List<(Text, Text)> = [],  // Each is a path and its text.
}

// Names the export, the table's folder and the log, if there is one.
pub fn Inputs.arguments(self) -> Text {
  "export.csv --exemptions {@table.folder}{if @log is none { "" } else { " --log log.csv" }}"
}

pub fn Inputs.run(self, options: Str) -> CommandResult { @run_exactly("{@arguments()} {options}") }

// Runs a whole command line, on a new machine that has just these files.
pub fn Inputs.run_exactly(self, command_line: Str) -> CommandResult {
  var outcome = CommandResult {}
  scenarios.run(main.main, autostart: false, () => {
    write_file("{@table.folder}/codes.csv", @table.text)
    write_file("export.csv", @export)
    if @log is some(text) { write_file("log.csv", text) }
    for (path, text) in @other_files { write_file(path, text) }
    outcome = run_command(command_line)
  })

  outcome
}

pub const year_2000 = "--from 2000-01-01 --to 2000-12-31"
pub const quarter = "--from 2027-01-01 --to 2027-03-31"
