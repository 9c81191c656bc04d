// Reads a registry export, which is CSV with a row for each file.
import csv
import ./exemptions { code_separator }
import ./sheet

// The id and the origin are as the export has them, and haven't been checked.
pub data Entry { line: Int, id: Text, origin: Text, codes: List<Text> }

data Cells { file: Text, origin: Text, codes: Text }

Cells is csv.Csv

pub fn parse(text: Str) -> List<Entry> {
  sheet.read_rows<Cells, Entry>(text, (line, cells) => {
    Entry {
      line,
      id: cells.file.trim(),
      origin: cells.origin.trim(),
      codes: split_codes(cells.codes),
    }
  })
}

// An empty code, as in "A;;B", is kept so that it's rejected. It may be one that was lost.
fn split_codes(cell: Str) -> List<Text> {
  if cell.is_blank() { return [] }
  cell.split(code_separator).map(code => copy code.trim())
}
