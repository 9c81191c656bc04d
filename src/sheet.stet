// Reads a CSV file that the office keeps, by the names in its header.
import csv
import ./spelling { looks_empty }

// Returns what `convert` makes of each row and the line that it starts on.
pub fn read_rows<Row: csv.Csv + Owned, T: Owned>(text: Str, convert: fn(Int, Row) -> T) -> List<T> {
  var rows = csv.named_reader(text, ','), converted = List<T>()

  // Decoding a row would notice this too, but an empty file mustn't pass for one with no rows.
  for column in csv.column_names<Row>() {
    if not rows.names.has(column) { fail MissingColumn { column } }
  }

  while rows.next() {
    if rows.row.all(cell => cell.is_empty()) { continue }  // A spreadsheet's blank row.
    check_row(rows)
    converted.push(convert(rows.line, rows.decode<Row>()))
  }

  converted
}

// Refuses the same slips as `read_rows`, for a sheet that's decoded in another way.
pub fn check(text: Str) {
  var rows = csv.named_reader(text, ',')
  while rows.next() { check_row(rows) }
}

// Refuses a row that's valid CSV, but has text that would be lost.
fn check_row(rows: csv.Reader) {
  for at, cell in rows.row {
    if not looks_empty(cell) and looks_empty(rows.names[at]) {
      fail NoHeading { line: rows.line, column: at + 1 }
    }
  }
}

pub data MissingColumn { column: Text }

MissingColumn is Shown {
  fn text(self) -> LogLine { "there's no column named {@column}" }
}

// Columns count from 1.
pub data NoHeading { line: Int, column: Int }

NoHeading is Shown {
  fn text(self) -> LogLine {
    "line {@line} has text in column {@column}, which has no heading"
  }
}
