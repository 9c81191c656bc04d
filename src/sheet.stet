// Reads a CSV file that the office keeps, by the names in its header.
import csv

// Returns what `convert` makes of each row and the line that it starts on.
pub fn read_rows<Row: csv.Csv + Owned, T: Owned>(text: Str, convert: fn(Int, Row) -> T) -> List<T> {
  var rows = csv.named_reader(text, ','), converted = List<T>()

  // Decoding a row would notice this too, but an empty file mustn't pass for one with no rows.
  for column in csv.column_names<Row>() {
    if not rows.names.has(column) { fail MissingColumn { column } }
  }

  while rows.next() {
    if rows.row.all(cell => cell.is_empty()) { continue }  // A spreadsheet's blank row.
    converted.push(convert(rows.line, rows.decode<Row>()))
  }

  converted
}

pub data MissingColumn { column: Text }

MissingColumn is Shown {
  fn text(self) -> LogLine { "there's no column named {@column}" }
}
