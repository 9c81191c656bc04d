// Reads a CSV file that the office keeps, by the names in its header.
import csv
import ./spelling { looks_empty }

// Returns what `convert` makes of each row and the line that it starts on.
pub fn read_rows<Row: csv.Csv + Owned, T: Owned>(text: Str, convert: fn(Int, Row) -> T) -> List<T> {
  var rows = csv.named_reader(text, ','), converted = List<T>()
  check_header(rows, csv.column_names<Row>())

  // Decoding a row would notice this too, but an empty file mustn't pass for one with no rows.
  for column in csv.column_names<Row>() {
    if not rows.names.has(column) { fail MissingColumn { column } }
  }

  while rows.next() {
    if rows.row.all(cell => cell.is_empty()) { continue }  // A spreadsheet's blank row.
    check_row(rows)
    converted.push(convert(rows.line, rows.decode<Row>()))
  }

  converted
}

// Refuses the same slips as `read_rows`, for a sheet that's decoded in another way. Returns its
// headings.
pub fn check<Row: csv.Csv>(text: Str) -> List<Text> {
  var rows = csv.named_reader(text, ',')
  check_header(rows, csv.column_names<Row>())
  while rows.next() { check_row(rows) }
  rows.names
}

// Refuses a header that has swallowed rows. `rows` hasn't read any yet.
fn check_header(rows: csv.Reader, needed: [Text]) {
  check_quotes(rows.names, rows.line)

  // A quote that closes further left than it opened adds columns, and so has too few commas for
  // that check. Any row below would then be short of cells, but there may be none.
  at = find_joined_lines(rows.names, needed) else return
  var below = copy rows
  if not below.next() { fail RowsInCell { line: rows.line, column: at + 1 } }
}

// Finds a heading without whose quotes the first line would be a sound header, and the last a row
// of the same width.
fn find_joined_lines(headings: [Text], needed: [Text]) -> Int? {
  for at, heading in headings {
    (_, some(bottom)) = heading.cut_last('\n') else continue
    top_width = at + 1 + heading.cut('\n').0.count(",")
    bottom_width = bottom.count(",") + headings.size - at
    if top_width == bottom_width and needed.all(name => headings[..at].has(name)) { return at }
  }

  none
}

// Refuses a row that's valid CSV, but has text that would be lost.
fn check_row(rows: csv.Reader) {
  check_quotes(rows.row, rows.line)
  for at, cell in rows.row {
    if not looks_empty(cell) and looks_empty(rows.names[at]) {
      fail NoHeading { line: rows.line, column: at + 1 }
    }
  }
}

// Two stray quotes make one cell of all that's between them. If its row still has a cell for each
// column, that cell holds a line break and at least a row's worth of commas.
fn check_quotes(cells: [Text], line: Int) {
  for at, cell in cells {
    if (cell.has('\n') or cell.has('\r')) and cell.count(",") >= cells.size - 1 {
      fail RowsInCell { line, column: at + 1 }
    }
  }
}

pub data MissingColumn { column: Text }

MissingColumn is Shown {
  fn text(self) -> LogLine { "there's no column named {@column}" }
}

// Columns count from 1.
pub data NoHeading { line: Int, column: Int }

NoHeading is Shown {
  fn text(self) -> LogLine {
    "line {@line} has text in column {@column}, which has no heading"
  }
}

pub data RowsInCell { line: Int, column: Int }

RowsInCell is Shown {
  fn text(self) -> LogLine {
    "line {@line} has a cell that may hold other rows, so look for a stray quote in column {@column}"
  }
}
