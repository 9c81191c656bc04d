// Reads a CSV file that the office keeps, by the names in its header.
import csv
import ./spelling { looks_empty }

// Returns what `convert` makes of each row's cells and the line that it starts on.
pub fn read_rows<Cells: csv.Csv + Owned, T: Owned>(
  text: Str,
  convert: fn(Int, Cells) -> T,
) -> List<T> {
  var rows = open<Cells>(text), converted = List<T>()

  // Decoding a row would notice this too, but an empty file mustn't pass for one with no rows.
  for column in csv.column_names<Cells>() {
    if not rows.names.has(column) { fail MissingColumn { column } }
  }

  for_each_row(edit rows, row => converted.push(convert(row.line, row.decode<Cells>())))
  converted
}

// For a sheet that's decoded in another way, which has to look for missing columns itself.
pub fn refuse_slips<Cells: csv.Csv>(text: Str) {
  var rows = open<Cells>(text)
  for_each_row(edit rows, _ => {})
}

pub fn headings(text: Str) -> List<Text> { csv.named_reader(text, ',').names }

// Reads the header, and refuses one that has swallowed rows.
fn open<Cells: csv.Csv>(text: Str) -> csv.Reader {
  rows = csv.named_reader(text, ',')
  refuse_rows_in_cell(rows.names, rows.line)
  refuse_last_row_in_heading(rows, csv.column_names<Cells>())
  rows
}

// Skips a spreadsheet's blank rows, and refuses one that's valid CSV but has text that would be
// lost.
fn for_each_row<E>(edit rows: csv.Reader, visit: fn(csv.Reader) fails E) {
  while rows.next() {
    if rows.row.all(cell => cell.is_empty()) { continue }
    refuse_rows_in_cell(rows.row, rows.line)
    refuse_text_without_heading(rows)
    visit(rows)
  }
}

fn refuse_text_without_heading(rows: csv.Reader) {
  for at, cell in rows.row {
    if not looks_empty(cell) and looks_empty(rows.names[at]) {
      fail NoHeading { line: rows.line, column: at + 1 }
    }
  }
}

// Two stray quotes make one cell of all that's between them. If its row still has a cell for each
// column, that cell holds a line break and at least a row's worth of commas.
fn refuse_rows_in_cell(cells: [Text], line: Int) {
  for at, cell in cells {
    if (cell.has('\n') or cell.has('\r')) and cell.count(",") >= cells.size - 1 {
      fail RowsInCell { line, column: at + 1 }
    }
  }
}

// A header sets its own width, so stray quotes there needn't leave a row's worth of commas in one
// heading. This is one header of seven columns:
//
//     file,date,action,"by
//     F1",2027-01-03,released,Desk 1
//
// Any row below it would be refused as short of cells, so this is only for when there's none.
// `rows` hasn't read any yet.
fn refuse_last_row_in_heading(rows: csv.Reader, needed: [Text]) {
  for at, heading in rows.names {
    if joins_header_and_row(rows.names[..at], heading, rows.names[at + 1..], needed) {
      var below = copy rows
      if below.next() { return }
      fail RowsInCell { line: rows.line, column: at + 1 }
    }
  }
}

// Whether taking out the heading's quotes would leave a sound header on the first line, and a row
// of the same width on the last. `before` and `after` are the headings on either side of it.
fn joins_header_and_row(before: [Text], heading: Str, after: [Text], needed: [Text]) -> Bool {
  (_, some(start_of_row)) = heading.cut_last('\n') else return false
  (end_of_header, _) = heading.cut('\n')
  header_width = before.size + cell_count(end_of_header)
  row_width = cell_count(start_of_row) + after.size
  header_width == row_width and needed.all(name => before.has(name))
}

fn cell_count(unquoted: Str) -> Int { unquoted.count(",") + 1 }

pub data MissingColumn { column: Text }

MissingColumn is Shown {
  fn text(self) -> LogLine { "there's no column named {@column}" }
}

// Columns count from 1.
pub data NoHeading { line: Int, column: Int }

NoHeading is Shown {
  fn text(self) -> LogLine {
    "line {@line} has text in column {@column}, which has no heading"
  }
}

pub data RowsInCell { line: Int, column: Int }

RowsInCell is Shown {
  fn text(self) -> LogLine {
    "line {@line} has a cell that may hold other rows, so look for a stray quote in column {@column}"
  }
}
