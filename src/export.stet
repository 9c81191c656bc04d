// Reads a registry export, which is CSV with a row for each file.
import csv
import ./exemptions { code_separator }

// The id and the origin are as the export has them, and haven't been checked.
pub data Entry { line: Int, id: Text, origin: Text, codes: List<Text> }

data Row { file: Text, origin: Text, codes: Text }

Row is csv.Csv

pub fn parse(text: Str) -> List<Entry> {
  var rows = csv.named_reader(text, ','), entries = List<Entry>()

  // Decoding a row would notice this too, but an empty file mustn't pass for "nothing is due".
  for column in csv.column_names<Row>() {
    if not rows.names.has(column) { fail MissingColumn { column } }
  }

  while rows.next() {
    if rows.row.all(cell => cell.is_empty()) { continue }  // A spreadsheet's blank row.
    row = rows.decode<Row>()
    entries.push(Entry {
      line: rows.line,
      id: row.file.trim(),
      origin: row.origin.trim(),
      codes: split_codes(row.codes),
    })
  }

  entries
}

pub data MissingColumn { column: Text }

MissingColumn is Shown {
  fn text(self) -> LogLine { "there's no column named {@column}" }
}

// An empty code, as in "A;;B", is kept so that it's rejected. It may be one that was lost.
fn split_codes(cell: Str) -> List<Text> {
  if cell.is_blank() { return [] }
  cell.split(code_separator).map(code => copy code.trim())
}
